// These tests run the real main on a simulated machine.
import server/scenarios { CommandResult, check_all_or_nothing, read_file, run_command, write_file }

const story_text = "El cafe\u{301} frío.\r\n"
const ana = `{"writer":"Ana","marks":[{"start":0,"end":7,"comment":"¿Cuál?"}]}`
const luis = `{"writer":"Luis","marks":[{"quote":"frío","replace":"helado"}]}`

const annotated = "\{==El cafe\u{301}==}\{>>#1 Ana: ¿Cuál?<<} "
  + "\{~~frío~>helado~~}\{>>#2 Luis suggests this<<}.\r\n"

const summary = """
  2 marks: 1 widened, 0 divided, 0 demoted, 0 joined

  #1 Ana (ana, mark 1) «El cafe\u{301}» at 1:1
    widened to keep a letter whole

  """

fn with_tool(scene: fn()) {
  files = [("story", story_text), ("ana", ana), ("luis", luis)]
  scenarios.run(main, autostart: false, files: files.map(x => (x.0, x.1.bytes)), scene)
}

fn refusal(exit_code: u8, message: Str) -> CommandResult {
  CommandResult { exit_code, stderr: "onecopy: {message}\n" }
}

test "the copy and the report are printed, or saved" with scenarios {
  with_tool(() => {
    expect run_command("merge story ana luis")
      == CommandResult { stdout: annotated, stderr: summary }
    expect run_command("merge story ana luis -o copy -r report") == CommandResult {}
    expect read_file("copy") == annotated and read_file("report") == summary
  })
}

test "the order of the files makes no difference" with scenarios {
  with_tool(() => {
    write_file("more", luis.replace("helado", "tibio"))
    expect run_command("merge story more ana luis") == run_command("merge story luis ana more")
  })
}

test "every mark that can't be placed is named, and nothing is written" with scenarios {
  with_tool(() => {
    write_file("story", "Té.")
    expect run_command("merge story ana luis -o copy -r report") == CommandResult {
      exit_code: 1,
      stderr: """
        onecopy: ana, mark 1: "end" is 7, but the story ends at 3
        onecopy: luis, mark 1: «frío» isn't in the story

        """,
    }

    expect read_file("copy") is none and read_file("report") is none
  })
}

test "an output never replaces an input" with scenarios {
  with_tool(() => {
    option = each("-o", "-r")
    name = each("story", "ana", "luis")
    expect run_command("merge story ana luis {option} ./{name}")
      == refusal(2, "writing ./{name} would overwrite {name}")
    expect read_file("story") == story_text
      and read_file("ana") == ana
      and read_file("luis") == luis
  })
}

test "the copy never replaces its report" with scenarios {
  with_tool(() => {
    name = each("both", "./both")
    expect run_command("merge story ana -o {name} -r both")
      == refusal(2, "writing {name} would overwrite both")
  })
}

test "a wrong command line is refused" with scenarios {
  with_tool(() => {
    ran = run_command(each("merge story", "merge story ana --copy x", "reject"))
    expect ran.exit_code == 2 and ran.stdout.is_empty()
  })
}

test "there's never a new copy without its report" with scenarios {
  with_tool(() => {
    expect run_command("merge story ana -o copy -r no/report")
      == refusal(3, "no/report: no such file or folder")
    expect read_file("copy") is none
  })
}

test "a byte-order mark is kept, and isn't counted" with scenarios {
  with_tool(() => {
    write_file("story", "\u{feff}{story_text}")
    expect run_command("merge story ana luis -o copy") == CommandResult { stderr: summary }
    expect read_file("copy") == "\u{feff}{annotated}"
    expect run_command("reject copy") == CommandResult { stdout: "\u{feff}{story_text}" }
  })
}

test "a file that can't be read or written" with scenarios {
  with_tool(() => {
    expect run_command("merge story eva") == refusal(2, "eva: no such file or folder")
    expect run_command("merge story ana -o no/copy")
      == refusal(3, "no/copy: no such file or folder")
    write_file("story", [u8(0xe9)])
    expect run_command("merge story ana") == refusal(2, "story: it isn't UTF-8 text")
  })
}

test "whatever fails, the saved copy is the old one or the new one" with scenarios {
  with_tool(() => {
    write_file("copy", "old")
    check_all_or_nothing("merge story ana luis -o copy")
  })
}

test "reject gives back the story" with scenarios {
  with_tool(() => {
    write_file("copy", annotated)
    expect run_command("reject copy") == CommandResult { stdout: story_text }
    write_file("copy", `El {==café`)
    expect run_command("reject copy") == refusal(1, `copy, line 1: {== has no ==}`)
  })
}
