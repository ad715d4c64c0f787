// These tests run the real main on a simulated machine. The helpers come first, and then the tests
// by subject.
import server/scenarios { CommandResult, check_all_or_nothing, read_file, run_command, write_file }

// Each test starts with these three files, which merge into `annotated` and `summary`.
const story_text = "El cafe\u{301} frío.\r\n"
const ana = `{"writer":"Ana","marks":[{"start":0,"end":7,"comment":"¿Cuál?"}]}`
const luis = `{"writer":"Luis","marks":[{"quote":"frío","replace":"helado"}]}`

const annotated = "\{==El cafe\u{301}==}\{>>#1 Ana: ¿Cuál?<<} "
  + "\{~~frío~>helado~~}\{>>#2 Luis suggests this<<}.\r\n"

const summary = """
  2 marks: 1 widened, 0 divided, 0 demoted, 0 joined, 0 trimmed

  #1 Ana (ana, mark 1) «El cafe\u{301}» at 1:1
    widened to keep a letter whole

  """

// Several tests share this story, and these two ways to add one word to "Vio la casa."
const two_lines = "Pidió un café.\nDespués se fue.\n"
const la_vieja = json_file("Ana", `{"quote":"la","replace":"la vieja"}`)
const vieja_casa = json_file("Luis", `{"quote":"casa","replace":"vieja casa"}`)

fn with_tool(scene: fn()) {
  files = [("story", story_text), ("ana", ana), ("luis", luis)]
  scenarios.run(main, autostart: false, files: files.map(x => (x.0, x.1.bytes)), scene)
}

fn refusal(exit_code: u8, message: Str) -> CommandResult {
  CommandResult { exit_code, stderr: "onecopy: {message}\n" }
}

// A reader's file, as its path and its contents.
type File = (Text, Text)

// The file is named after its writer.
fn json_file(writer: Str, written: Str) -> File {
  (writer, "\{\"writer\":\"{writer}\",\"marks\":[{written}]}")
}

fn merge_files(text: Str, files: [File], options: Str = "") -> CommandResult {
  write_file("cuento.txt", text)
  for (path, contents) in files { write_file(path, contents) }
  run_command("merge cuento.txt {files.map(file => "'{file.0}'").join(" ")} {options}")
}

// With these copies from Ana and Luis, the lines are all that's written.
fn expect_refusal(from_ana: Str, from_luis: Str, lines: [Str]) {
  options = each("", "-o copy -r report")
  expect merge_files(two_lines, [("Ana.md", from_ana), ("Luis.md", from_luis)], options)
    == CommandResult { exit_code: 1, stderr: lines.map(line => "onecopy: {line}\n").join("") }
  expect read_file("copy") is none and read_file("report") is none
}

// ---- The command line and the readers' files ----

test "the copy and the report are printed, or saved" with scenarios {
  with_tool(() => {
    expect run_command("merge story ana luis")
      == CommandResult { stdout: annotated, stderr: summary }
    expect run_command("merge story ana luis -o copy -r report") == CommandResult {}
    expect read_file("copy") == annotated and read_file("report") == summary
  })
}

test "the report can be printed on standard output while the copy is saved" with scenarios {
  with_tool(() => {
    files: List<File> = [
      ("Luis.md", "Llovía.\n\{==Vio la==}\{>>¿Quién?<<} \{~~casa vieja~>choza~~}.\n"),
      ("Ana.md", "Llovía\{~~.\nVio~>. Vio~~} la \{~~casa~>torre~~} vieja.\n"),
    ]
    ran = merge_files("Llovía.\nVio la casa vieja.\n", files, "-o copia.md -r /dev/stdout")
    expect ran.exit_code == 0
    expect ran.stdout == """
      4 marks: 0 widened, 1 divided, 2 demoted, 0 joined, 1 trimmed

      #1 Ana (Ana.md, mark 1) «.¶Vio» at 1:7
        trimmed to «¶» → « » at 1:8

      #3 Ana (Ana.md, mark 2) «casa» at 2:8
        demoted to a comment, as it's one of the alternatives in conflict 1

      #4 Luis (Luis.md, mark 2) «casa vieja» at 2:8
        divided into 2 parts: «casa» at 2:8, « vieja» at 2:12
        demoted to a comment, as it's one of the alternatives in conflict 1

      """
  })
}

test "the order of the files makes no difference" with scenarios {
  with_tool(() => {
    write_file("more", luis.replace("helado", "tibio"))
    expect run_command("merge story more ana luis") == run_command("merge story luis ana more")
  })
}

test "a wrong command line is refused" with scenarios {
  with_tool(() => {
    ran = run_command(each("merge story", "merge story ana --copy x", "reject"))
    expect ran.exit_code == 2 and ran.stdout.is_empty()
  })
}

test "a file that can't be read exits with 2, and a failed write with 3" with scenarios {
  with_tool(() => {
    expect run_command("merge story eva") == refusal(2, "eva: no such file or folder")
    expect run_command("merge story ana -o no/copy")
      == refusal(3, "no/copy: no such file or folder")
    expect run_command("merge story ana -o story/copy -r report")
      == refusal(3, "story/copy: it isn't a folder")
    write_file("story", [u8(0xe9)])
    expect run_command("merge story ana") == refusal(2, "story: it isn't UTF-8 text")
  })
}

test "a file that's named twice is refused, and nothing is written" with scenarios {
  with_tool(() => {
    outputs = each("", " -o copy -r report")
    expect run_command("merge story ana ./ana{outputs}")
      == refusal(2, "ana is named twice, the second time as ./ana")
    expect run_command("merge story ana luis ana{outputs}") == refusal(2, "ana is named twice")
    expect read_file("copy") is none and read_file("report") is none
  })
}

test "two files with the same contents are both read" with scenarios {
  with_tool(() => {
    written = `{"writer":"Ana","marks":[{"quote":"casa","comment":"¿Cuál?"}]}`
    write_file("story", "Vio la casa.\n")
    write_file("ana", written)
    write_file("otra", written)
    ran = run_command("merge story ana otra")
    expect ran.exit_code == 0
    expect ran.stdout == `Vio la {==casa==}{>>#1 Ana: ¿Cuál?<<}{>>#2 Ana: ¿Cuál?<<}` + ".\n"
  })
}

// ---- Outputs that are refused ----

test "an output never replaces an input" with scenarios {
  with_tool(() => {
    option = each("-o", "-r")
    name = each("story", "ana", "luis")
    expect run_command("merge story ana luis {option} ./{name}")
      == refusal(2, "writing ./{name} would overwrite {name}")
    expect read_file("story") == story_text
      and read_file("ana") == ana
      and read_file("luis") == luis
  })
}

test "the copy never replaces its report" with scenarios {
  with_tool(() => {
    name = each("both", "./both")
    expect run_command("merge story ana -o {name} -r both")
      == refusal(2, "writing {name} would overwrite both")
    expect read_file("both") is none
  })
}

test "one name for both outputs is refused even if its path can't be followed" with scenarios {
  with_tool(() => {
    expect run_command("merge story ana -o story/x -r story/x")
      == refusal(2, "writing story/x would overwrite story/x")
  })
}

test "a reader's file is kept if the output's name was forgotten, but an old copy isn't"
    with scenarios {
  with_tool(() => {
    from_ana = "\{==Vio==}\{>>¿Quién?<<} la casa.\n"
    write_file("cuento.txt", "Vio la casa.\n")
    write_file("Ana.md", from_ana)
    write_file("Luis.md", "Vio la \{~~casa~>torre~~}.\n")
    write_file("copia.md", "Vio la \{~~casa~>torre~~}\{>>#1 Luis suggests this<<}.\n")
    expect run_command("merge cuento.txt -o Ana.md Luis.md")
      == refusal(2, "writing Ana.md would overwrite a reader's marks on this story")
    expect read_file("Ana.md") == from_ana

    ran = run_command("merge cuento.txt -o copia.md Ana.md Luis.md")
    expect ran.exit_code == 0 and ran.stdout.is_empty() and ran.stderr.starts_with("2 marks")
    expect read_file("copia.md")
      == "\{==Vio==}\{>>#1 Ana: ¿Quién?<<} la \{~~casa~>torre~~}\{>>#2 Luis suggests this<<}.\n"
  })
}

test "the report never replaces a reader's JSON file, and then no copy is saved" with scenarios {
  with_tool(() => {
    from_ana = `{"writer": "Ana", "marks": [{"quote": "Vio", "comment": "¿Quién?"}]}`
    from_luis = "Vio la \{~~casa~>torre~~}.\n"
    write_file("ana.json", from_ana)
    expect merge_files("Vio la casa.\n", [("Luis.md", from_luis)], "-o copia.md -r ana.json")
      == refusal(2, "writing ana.json would overwrite a reader's marks on this story")
    expect read_file("copia.md") is none and read_file("ana.json") == from_ana
    expect read_file("cuento.txt") == "Vio la casa.\n" and read_file("Luis.md") == from_luis
  })
}

// ---- Saving ----

test "there's never a new copy without its report" with scenarios {
  with_tool(() => {
    expect run_command("merge story ana -o copy -r no/report")
      == refusal(3, "no/report: no such file or folder")
    expect read_file("copy") is none
  })
}

test "whatever fails, the saved copy is the old one or the new one" with scenarios {
  with_tool(() => {
    write_file("copy", "old")
    check_all_or_nothing("merge story ana luis -o copy")
  })
}

// ---- The story's own text, and `reject` ----

test "a byte-order mark is kept, and isn't counted" with scenarios {
  with_tool(() => {
    write_file("story", "\u{feff}{story_text}")
    expect run_command("merge story ana luis -o copy") == CommandResult { stderr: summary }
    expect read_file("copy") == "\u{feff}{annotated}"
    expect run_command("reject copy") == CommandResult { stdout: "\u{feff}{story_text}" }
  })
}

test "text that looks like CriticMarkup is written in parts" with scenarios {
  with_tool(() => {
    from_ana = `{"writer": "Ana", "marks": [{"quote": "a~>b", "comment": "Raro <<} ¿no?"}]}`
    ran = merge_files("Escribió \{++así++} y a~>b.\n", [("ana.json", from_ana)])
    expect ran.exit_code == 0
      and ran.stderr.contains("divided where its text looks like CriticMarkup")
    expect ran.stdout
      == `Escribió {{>><<}++así++} y {==a~==}{==>b==}{>>#1 Ana: Raro <\<} ¿no?<<}` + ".\n"
  })
}

test "reject gives back the story" with scenarios {
  with_tool(() => {
    write_file("copy", annotated)
    expect run_command("reject copy") == CommandResult { stdout: story_text }
    write_file("copy", `El {==café`)
    expect run_command("reject copy") == refusal(1, `copy, line 1: {== has no ==}`)
  })
}

test "reject undoes every kind of tag, and joins text that was written in parts" with scenarios {
  with_tool(() => {
    write_file(
      "copia.md",
      "Escribió \{\{>><<}++así++} y \{==a~==}\{==>b==}\{>>#1 Ana<<}.\r\n"
        + "Vio \{--la --}\{++una ++}\{~~casa~>torre~~} y un cafe\u{301}.\n",
    )
    expect run_command("reject copia.md")
      == CommandResult { stdout: "Escribió \{++así++} y a~>b.\r\nVio la casa y un cafe\u{301}.\n" }
  })
}

test "reject gives the line of a tag that isn't closed" with scenarios {
  with_tool(() => {
    write_file("copia.md", "Llovía.\nVio \{--la casa.\n")
    expect run_command("reject copia.md") == refusal(1, `copia.md, line 2: {-- has no --}`)
  })
}

// ---- Marks in JSON ----

test "one JSON file can hold several writers, offsets and a comment on the whole story"
    with scenarios {
  with_tool(() => {
    written = `{"writer": "Ana", "marks": [{"comment": "Muy breve.", "replies": [`
      + `{"writer": "Luis", "text": "No.", "replies": [{"writer": "Ana", "text": "Sí."}]}]}, `
      + `{"writer": "Eva", "start": 9, "end": 13, "quote": "casa", "replace": "choza"}, `
      + `{"start": 5, "end": 5, "comment": "Pausa."}]}`
    ran = merge_files("\u{feff}👍 Vio la casa.\n", [("taller.json", written)])
    expect ran.exit_code == 0
    expect ran.stderr == "3 marks: 0 widened, 0 divided, 0 demoted, 0 joined, 0 trimmed\n"
    expect ran.stdout
      == "\u{feff}👍 Vio\{>>#1 Ana, at this point: Pausa.<<} la "
        + "\{~~casa~>choza~~}\{>>#2 Eva suggests this<<}.\n"
        + `{>>#3 Ana, on the whole story: Muy breve.<<}{>>↳ Luis: No.<<}{>>↳↳ Ana: Sí.<<}`
  })
}

test "every mark that can't be placed is named, and nothing is written" with scenarios {
  with_tool(() => {
    write_file("story", "Té.")
    expect run_command("merge story ana luis -o copy -r report") == CommandResult {
      exit_code: 1,
      stderr: """
        onecopy: ana, mark 1: "end" is 7, but the story ends at 3
        onecopy: luis, mark 1: «frío» isn't in the story

        """,
    }

    expect read_file("copy") is none and read_file("report") is none
  })
}

test "a quote that appears twice is refused, even beside a good mark" with scenarios {
  with_tool(() => {
    from_ana = `{"writer": "Ana", "marks": [{"quote": "casa", "comment": "Bien."}, `
      + `{"quote": "la", "replace": "una"}]}`
    expect merge_files("Vio la casa y la torre.\n", [("ana.json", from_ana)])
      == refusal(1, `ana.json, mark 2: «la» appears 2 times, so say which with "occurrence"`)
  })
}

// ---- Marked copies ----

test "marked copies are merged beside JSON files" with scenarios {
  with_tool(() => {
    first = "Salió \{--de --}de la casa. "
      + "Pasaba un colectivo \{--vacío--}\{++fantasma++}\{>>Más inquietante.<<}.\n"
    ran = merge_files("Salió de de la casa. Pasaba un colectivo vacío.\n", [
      ("Ana.md", first),
      (
        "entregas/Luis.TXT",
        "Salió de \{--de --}la \{++vieja ++}casa. Pasaba un colectivo vacío.\n",
      ),
      ("eva.json", `{"writer": "Eva", "marks": [{"quote": "vacío", "replace": "sin nadie"}]}`),
    ])
    expect ran.exit_code == 0 and ran.stderr.contains("#4 Ana (Ana.md, mark 2) «vacío»")
    expect ran.stdout
      == `Salió {~~de de ~>de ~~}{>>#1 Ana suggests this<<}{>>#2 Luis suggests this<<}`
        + `la {++vieja ++}{>>#3 Luis suggests this<<}casa. Pasaba un colectivo {==vacío==}`
        + `{>>#4 Ana suggests «vacío» → «fantasma» (conflict 1): Más inquietante.<<}`
        + `{>>#5 Eva suggests «vacío» → «sin nadie» (conflict 1)<<}`
        + ".\n"
  })
}

test "whatever an editor did to a copy, the story keeps its own characters" with scenarios {
  with_tool(() => {
    first = "\u{feff}Pidio\u{301} un \{==cafe\u{301}==}\{>>Un cortado.<<}.\r\n"
      + "Despue\u{301}s\{>>Falta una coma.<<} se \{~~fue~>iba~~}.\r\n\r\n\{>>Muy breve.<<}\r\n"
    second = "Pidió un café.\nDespués se fue.\{>>¿Y el mozo?<<}"
    ran = merge_files(two_lines, [("Ana.md", first), ("Luis.md", second)])
    expect ran.exit_code == 0
    expect ran.stdout
      == "Pidió un \{==café==}\{>>#1 Ana: Un cortado.<<}.\n"
        + `Después{>>#2 Ana, at this point: Falta una coma.<<} se `
        + "\{~~fue~>iba~~}\{>>#3 Ana suggests this<<}.\{>>#4 Luis, at this point: ¿Y el mozo?<<}\n"
        + `{>>#5 Ana, on the whole story: Muy breve.<<}`
  })
}

test "a tag that cuts through a letter is widened" with scenarios {
  with_tool(() => {
    marked = "El \{==cafe==}\{>>¿Cuál?<<}\u{301} se enfrio\{++\u{301}++}.\n"
    ran = merge_files("El cafe\u{301} se enfrio.\n", [("Ana.md", marked)])
    expect ran.exit_code == 0 and ran.stderr.contains("2 widened")
    expect ran.stdout
      == "El \{==cafe\u{301}==}\{>>#1 Ana: ¿Cuál?<<} "
        + "se enfri\{~~o~>o\u{301}~~}\{>>#2 Ana suggests this<<}.\n"
  })
}

// ---- Marked copies that are refused ----

test "a copy with an untracked edit is refused" with scenarios {
  with_tool(() => {
    line = "Luis.md, line 2: «Pidió un café.¶Luego se fue.¶» differs from the story, "
      + "which has «Pidió un café.¶Después se fue.¶» at 2:1"
    expect_refusal(
      "Pidió un \{~~café~>té~~}.\nDespués se fue.\n",
      "\{==Pidió==}\{>>Bien.<<} un café.\nLuego se fue.\n",
      [line],
    )
  })
}

test "every copy with a broken tag is named" with scenarios {
  with_tool(
    () => expect_refusal(
      "Pidió un \{++buen café.\nDespués se fue.\n",
      "Pidió un café\{++ solo\{>>Sin leche.<<}++}.\nDespués se fue.\n",
      [
        `Ana.md, line 1: {++ has no ++}`,
        `Luis.md, line 1: {++ isn't closed before {>> opens on line 1`,
      ],
    )
  )
}

test "a comment that isn't closed can't swallow an insertion or a reply" with scenarios {
  with_tool(() => {
    files: List<File> = [
      ("Ana.md", "Llovía.\nPasaba un colectivo vacío\{>>Falta algo\{++ y lento++}\{>>Así.<<}.\n"),
      ("Luis.md", "Llovía.\{>>Duda\n\{>>↳ Eva: Sí.<<}\nPasaba un colectivo vacío.\n"),
    ]
    expect merge_files("Llovía.\nPasaba un colectivo vacío.\n", files) == CommandResult {
      exit_code: 1,
      stderr: """
        onecopy: Ana.md, line 2: \{>> isn't closed before \{>> opens on line 2
        onecopy: Luis.md, line 1: \{>> isn't closed before \{>> opens on line 2

        """,
    }
  })
}

test "a copy that's already merged is refused" with scenarios {
  with_tool(
    () => expect_refusal(
      "Pidió un \{~~café~>té~~}\{>>#1 Ana suggests this<<}.\nDespués se fue.\n",
      "Pidió un café.\nDespués\{++,++} se fue.\n",
      ["Ana.md, line 1: the file looks already merged, as a comment begins with «#1 »"],
    )
  )
}

test "a copy with no writer is named along with a faulty JSON file" with scenarios {
  with_tool(() => {
    expect merge_files("Té.", [("entregas/.md", "Té."), ("luis.json", luis)]) == CommandResult {
      exit_code: 1,
      stderr: """
        onecopy: entregas/.md: the file's name leaves a blank writer
        onecopy: luis.json, mark 1: «frío» isn't in the story

        """,
    }
  })
}

// ---- Replies ----

test "a marked copy's comments keep their replies" with scenarios {
  with_tool(() => {
    text = "Llovía sobre Corrientes cuando Elvira entró.\n"
    first = `{==Llovía sobre Corrientes==}{>>Duda: ¿la avenida?<<}{>>↳ Luis: Sí: la avenida.<<}`
      + `{>>↳↳ María José: Dale.<<}{>>↳ Eva: No sé.<<}{>>Buen ritmo.<<}`
      + " cuando Elvira entró.\n"
    second = `Llovía sobre {==Corrientes ==}{>><<}{==cuando==} Elvira `
      + "\{~~entró~>llegó~~}\{>>↳ Eva: Mejor.<<}.\n"
    ran = merge_files(text, [("María José.md", first), ("Luis.md", second), ("Teo.md", text)])
    expect ran.exit_code == 0
    expect ran.stdout
      == `{==Llovía sobre ==}{>>#1 María José: Duda: ¿la avenida?<<}{>>↳ Luis: Sí: la avenida.<<}`
        + `{>>↳↳ María José: Dale.<<}{>>↳ Eva: No sé.<<}{>>#2 María José: Buen ritmo.<<}`
        + `{==Corrientes==}{>>#3 Luis<<}{>>continues #1 María José, #2 María José<<}`
        + `{== cuando==}{>>continues #3 Luis<<} Elvira `
        + `{~~entró~>llegó~~}{>>#4 Luis suggests this<<}{>>↳ Eva: Mejor.<<}`
        + ".\n"
  })
}

test "a reply whose tag is padded is still its writer's" with scenarios {
  with_tool(() => {
    marked = "Vio la \{==casa==}\{>> ¿Sobra? <<}\{>> ↳ Luis: No. <<}\{>>\t↳↳ Ana: Dale.<<}.\n"
    ran = merge_files("Vio la casa.\n", [("Ana.md", marked)])
    expect ran.exit_code == 0 and ran.stderr.starts_with("1 mark:")
    expect ran.stdout
      == "Vio la \{==casa==}\{>>#1 Ana:  ¿Sobra? <<}\{>>↳ Luis: No. <<}\{>>↳↳ Ana: Dale.<<}.\n"
  })
}

test "a copy with a reply to nothing is refused" with scenarios {
  with_tool(
    () => expect_refusal(
      "Pidió un \{==café==}\{>>¿Solo?<<}\{>>↳↳ Luis: Sí.<<}.\nDespués se fue.\n",
      two_lines,
      ["Ana.md, line 1: a reply with 2 arrows has no reply with 1 to answer"],
    )
  )
}

// ---- Joining ----

test "a doubled word is deleted once, whichever of the two each reader deleted" with scenarios {
  with_tool(() => {
    first = `{"quote":"de ","occurrence":1,"replace":""}`
    second = `{"quote":"de ","occurrence":2,"replace":"","comment":"Repetido.",`
      + `"replies":[{"writer":"Eva","text":"Sí."}]}`
    ran = merge_files("Salió de de la casa.\n", [
      json_file("Ana", first),
      json_file("Luis", second),
    ])
    expect ran.exit_code == 0
    expect ran.stdout
      == `Salió {~~de de ~>de ~~}{>>#1 Ana suggests this<<}`
        + `{>>#2 Luis suggests this: Repetido.<<}{>>↳ Eva: Sí.<<}`
        + "la casa.\n"
    expect ran.stderr == """
      2 marks: 2 widened, 0 divided, 0 demoted, 1 joined, 0 trimmed

      #1 Ana (Ana, mark 1) «de » at 1:7
        widened to match an identical suggestion: «de de » at 1:7

      #2 Luis (Luis, mark 1) «de » at 1:10
        widened to match an identical suggestion: «de de » at 1:7
        joined with #1 Ana

      """
  })
}

test "a word that's added from either side is added once, beside a comment" with scenarios {
  with_tool(() => {
    eva = json_file("Eva", `{"quote":"casa.","comment":"¿Cuál?"}`)
    ran = merge_files("Vio la casa.\n", [la_vieja, vieja_casa, eva])
    expect ran.exit_code == 0
    expect ran.stdout
      == `Vio la{~~ ~> vieja ~~}{>>#1 Ana suggests this<<}{>>#2 Luis suggests this<<}`
        + `{==casa.==}{>>#3 Eva: ¿Cuál?<<}`
        + "\n"
  })
}

test "a different suggestion between two identical ones demotes all three" with scenarios {
  with_tool(() => {
    eva = json_file("Eva", `{"start":6,"end":7,"quote":" ","replace":" otra "}`)
    ran = merge_files("Vio la casa.\n", [la_vieja, vieja_casa, eva])
    expect ran.exit_code == 0
    expect ran.stdout
      == `Vio la{>>#1 Ana suggests inserting « vieja» (conflict 1)<<} `
        + `{>>#2 Eva suggests inserting «otra » (conflict 1)<<}`
        + `{>>#3 Luis suggests inserting «vieja » (conflict 1)<<}`
        + "casa.\n"
  })
}

test "one reader's identical suggestions are joined too" with scenarios {
  with_tool(() => {
    both = `{"quote":"no ","occurrence":1,"replace":""},{"quote":"no ","occurrence":3,"replace":""}`
    ran = merge_files("Dijo no no no y se fue.\n", [json_file("Ana", both)])
    expect ran.exit_code == 0
    expect ran.stdout
      == `Dijo {~~no no no ~>no no ~~}{>>#1 Ana suggests this<<}{>>#2 Ana suggests this<<}`
        + "y se fue.\n"
  })
}

test "a retyped sentence is joined with the same fix on one word" with scenarios {
  with_tool(() => {
    ran = merge_files("El mozo no le preguntó nada.\n", [
      ("Ana.md", "\{~~El mozo no le preguntó nada.~>El mozo no le dijo nada.~~}\n"),
      ("Luis.md", "El \{==mozo==}\{>>¿Cómo se llama?<<} no le preguntó nada.\n"),
      ("eva.json", `{"writer":"Eva","marks":[{"quote":"preguntó","replace":"dijo"}]}`),
    ])
    expect ran.exit_code == 0
    expect ran.stderr.contains("0 widened, 0 divided, 0 demoted, 1 joined, 1 trimmed\n")
    expect ran.stdout
      == `El {==mozo==}{>>#1 Luis: ¿Cómo se llama?<<} no le {~~preguntó~>dijo~~}`
        + "\{>>#2 Ana suggests this<<}\{>>#3 Eva suggests this<<} nada.\n"
  })
}

test "a closing line is added once, on whichever side of the last line break" with scenarios {
  with_tool(() => {
    ran = merge_files("Vio la casa.\n", [
      ("Ana.md", "Vio la casa.\{++\nSe fue.++}\n"),
      ("Eva.md", "Vio la casa.\n\{++Se fue.++}\n"),
      ("Luis.md", "Vio la casa.\n\{++Se fue.++}"),
    ])
    expect ran.exit_code == 0 and ran.stderr.contains("0 demoted, 2 joined")
    expect ran.stdout
      == "Vio la casa.\{~~\n~>\nSe fue.\n~~}"
        + `{>>#1 Ana suggests this<<}{>>#2 Eva suggests this<<}{>>#3 Luis suggests this<<}`
  })
}

test "the same correction in two places is two suggestions" with scenarios {
  with_tool(() => {
    first = `{"quote":"mas","occurrence":1,"replace":"más"}`
    second = `{"quote":"mas","occurrence":2,"replace":"más"}`
    ran = merge_files("Quiso mas y mas.\n", [json_file("Ana", first), json_file("Luis", second)])
    expect ran.exit_code == 0
    expect ran.stdout
      == `Quiso {~~mas~>más~~}{>>#1 Ana suggests this<<} y `
        + `{~~mas~>más~~}{>>#2 Luis suggests this<<}`
        + ".\n"
  })
}

test "a mark that makes a fix and changes more isn't joined with the fix alone" with scenarios {
  with_tool(() => {
    files: List<File> = [
      ("Ana.md", `{~~Salió de ~>Salí ~~}de la`),
      ("Luis.md", `Salió de {--de --}la`),
    ]
    expect merge_files("Salió de de la", files).stdout
      == `{~~Salió de~>Salí~~}{>>#1 Ana suggests this<<} {--de --}{>>#2 Luis suggests this<<}la`
  })
}

// ---- Trimming ----

test "a retyped sentence doesn't conflict with a fix elsewhere in it" with scenarios {
  with_tool(() => {
    sentence = "El mozo, que la conocia, no le preguntó nada."
    ran = merge_files("{sentence}\n", [
      ("Ana.md", "\{~~{sentence}~>El mozo, que la conocia, no le dijo nada.~~}\n"),
      ("Luis.md", "El mozo, que la \{~~conocia~>conocía~~}, no le preguntó nada.\n"),
    ])
    expect ran.exit_code == 0
    expect ran.stderr.contains("0 widened, 0 divided, 0 demoted, 0 joined, 1 trimmed\n")
    expect ran.stdout
      == `El mozo, que la {~~conocia~>conocía~~}{>>#1 Luis suggests this<<}, `
        + "no le \{~~preguntó~>dijo~~}\{>>#2 Ana suggests this<<} nada.\n"
  })
}

test "trimming may leave an insertion, a deletion or a word with its comma" with scenarios {
  with_tool(() => {
    written = `{"quote":"Vio la casa.","replace":"Vio la vieja casa."},`
      + `{"quote":"sentó muy muy cerca.","replace":"sentó muy cerca."},`
      + `{"quote":"Después se fue.","replace":"Después, se fue."}`
    ran = merge_files("Vio la casa. Se sentó muy muy cerca. Después se fue.\n", [
      json_file("Eva", written),
    ])
    expect ran.exit_code == 0
    expect ran.stderr.contains("0 widened, 0 divided, 0 demoted, 0 joined, 3 trimmed\n")
    expect ran.stdout
      == `Vio la {++vieja ++}{>>#1 Eva suggests this<<}casa. `
        + `Se sentó muy {--muy --}{>>#2 Eva suggests this<<}cerca. `
        + "\{~~Después~>Después,~~}\{>>#3 Eva suggests this<<} se fue.\n"
  })
}

test "a demoted suggestion quotes what's left, with the words in its middle" with scenarios {
  with_tool(() => {
    sentence = "Afuera pasaba un colectivo vacío y lento."
    ran = merge_files("{sentence}\n", [
      ("Ana.md", "\{~~{sentence}~>Afuera pasó un colectivo fantasma y lento.~~}\n"),
      ("Luis.md", "Afuera pasaba \{~~un colectivo~>un tranvía~~} vacío y lento.\n"),
    ])
    expect ran.exit_code == 0
    expect ran.stderr.contains("0 widened, 1 divided, 2 demoted, 0 joined, 2 trimmed\n")
    expect ran.stdout
      == `Afuera {==pasaba un ==}`
        + `{>>#1 Ana suggests «pasaba un colectivo vacío» → «pasó un colectivo fantasma» `
        + `(conflict 1)<<}{==colectivo==}{>>#2 Luis suggests «colectivo» → «tranvía» `
        + `(conflict 1)<<}{>>continues #1 Ana<<}{== vacío==}{>>continues #1 Ana<<}`
        + " y lento.\n"
  })
}

test "words that were retyped in another encoding are trimmed" with scenarios {
  with_tool(() => {
    written = `{"quote":"un café.\nDespués se fue de allí.",`
      + `"replace":"un cafe\u0301.\r\nDespue\u0301s se iba de alli\u0301."}`
    ran = merge_files("Pidió un café.\nDespués se fue de allí.\n", [json_file("Eva", written)])
    expect ran.exit_code == 0
    expect ran.stderr.contains("0 widened, 0 divided, 0 demoted, 0 joined, 1 trimmed\n")
    expect ran.stdout
      == "Pidió un café.\nDespués se \{~~fue~>iba~~}\{>>#1 Eva suggests this<<} de allí.\n"
  })
}

test "a suggestion that changes nothing isn't trimmed, and nor is part of a word" with scenarios {
  with_tool(() => {
    marked = "\{~~Vio la casa.~>Vio la casa.~~} Quiso \{~~mas.~>más.~~}\n"
    ran = merge_files("Vio la casa. Quiso mas.\n", [("Ana.md", marked)])
    expect ran.exit_code == 0
    expect ran.stderr.contains("0 widened, 0 divided, 1 demoted, 0 joined, 0 trimmed\n")
    expect ran.stdout
      == `{==Vio la casa.==}{>>#1 Ana suggests no change<<} `
        + "Quiso \{~~mas.~>más.~~}\{>>#2 Ana suggests this<<}\n"
  })
}

// ---- The comments on trimmed suggestions ----

test "a comment on a retyped sentence stays on all of it" with scenarios {
  with_tool(() => {
    sentence = "El mozo, que la conocia, no le preguntó nada."
    thread = `{>>Toda esta oración es lenta.<<}{>>↳ Eva: Sí.<<}`
    ran = merge_files("{sentence}\n", [
      ("Ana.md", "\{~~{sentence}~>El mozo, que la conocia, no le dijo nada.~~}{thread}\n"),
      ("Luis.md", "El mozo, que la \{~~conocia~>conocía~~}\{>>Tilde.<<}, no le preguntó nada.\n"),
    ])
    expect ran.exit_code == 0
    expect ran.stderr.starts_with("3 marks: 0 widened, 1 divided, 0 demoted, 0 joined, 1 trimmed\n")
    expect ran.stdout
      == "\{==El mozo, que la ==}\{>>#1 Ana: Toda esta oración es lenta.<<}\{>>↳ Eva: Sí.<<}"
        + `{~~conocia~>conocía~~}{>>#2 Luis suggests this: Tilde.<<}{>>continues #1 Ana<<}`
        + `{==, no le ==}{>>continues #1 Ana<<}`
        + `{~~preguntó~>dijo~~}{>>#3 Ana suggests this<<}{>>continues #1 Ana<<}`
        + "\{== nada.==}\{>>continues #1 Ana<<}\n"
  })
}

test "a trimmed suggestion's thread keeps the whole passage, and so does a further comment"
    with scenarios {
  with_tool(() => {
    marked = `{~~Vio la casa.~>Vio una casa.~~}{>>Mejor.<<}{>>↳ Eva: Sí.<<}{>>Corta.<<}`
    expect merge_files("Vio la casa.", [("Ana.md", marked)]).stdout
      == `{==Vio ==}{>>#1 Ana: Mejor.<<}{>>↳ Eva: Sí.<<}{>>#2 Ana: Corta.<<}`
        + `{~~la~>una~~}{>>#3 Ana suggests this<<}{>>continues #1 Ana, #2 Ana<<}`
        + `{== casa.==}{>>continues #1 Ana, #2 Ana<<}`
  })
}

test "a trimmed suggestion shares its origin with its comment, or keeps its replies if it has none"
    with scenarios {
  with_tool(() => {
    first = `{"quote":"El mozo","replace":"El viejo mozo","comment":"No lo veo."}`
    second = `{"quote":"El mozo sonrió.","replace":"El joven mozo sonrió.",`
      + each("", `"comment":"",`)
      + `"replies":[{"writer":"Eva","text":"Mejor."}]}`
    ran = merge_files("El mozo sonrió.\n", [
      ("ana.json", `{"writer":"Ana","marks":[` + first + "]}"),
      ("luis.json", `{"writer":"Luis","marks":[` + second + "]}"),
    ])
    expect ran.exit_code == 0
    expect ran.stderr.contains("#1 Ana (ana.json, mark 1)")
      and ran.stderr.contains("#2 Ana (ana.json, mark 1)")
    expect ran.stdout
      == `{==El ==}{>>#1 Ana: No lo veo.<<}{>>#2 Ana suggests inserting «viejo » (conflict 1)<<}`
        + `{>>#3 Luis suggests inserting «joven » (conflict 1)<<}{>>↳ Eva: Mejor.<<}`
        + "\{==mozo==}\{>>continues #1 Ana<<} sonrió.\n"
  })
}

// ---- Line breaks that could fuse ----

test "a blank line that's typed with LF is kept in a story with CR line ends" with scenarios {
  with_tool(() => {
    marked = "Llovía.\n\{++\n++}Vio la casa.\n\{~~\nSe~>\nY se~~} fue.\n"
    ran = merge_files("Llovía.\rVio la casa.\r\rSe fue.\r", [("Ana.md", marked)])
    expect ran.exit_code == 0
    expect ran.stderr.contains("0 widened, 0 divided, 0 demoted, 0 joined, 1 trimmed")
    expect ran.stdout
      == "Llovía.\r\{++\r++}\{>>#1 Ana suggests this<<}Vio la casa.\r\r"
        + "\{~~Se~>Y se~~}\{>>#2 Ana suggests this<<} fue.\r"
  })
}

test "a blank line that's typed with CR is kept in a story with LF line ends" with scenarios {
  with_tool(() => {
    ran = merge_files("Llovía.\nSe fue.\n", [("Ana.md", "Llovía.\{++\r++}\rSe fue.\r")])
    expect ran.exit_code == 0 and ran.stderr.contains("0 widened, 0 divided, 0 demoted")
    expect ran.stdout == "Llovía.\{++\n++}\{>>#1 Ana suggests this<<}\nSe fue.\n"
  })
}

test "two changes both stand even if accepting both would put a CR before an LF" with scenarios {
  with_tool(() => {
    ran = merge_files("Llovía.\rY se fue.\r", [
      ("ana.json", `{"writer": "Ana", "marks": [{"quote": "Y ", "replace": ""}]}`),
      ("luis.json", `{"writer": "Luis", "marks": [{"start": 10, "end": 10, "replace": "\n"}]}`),
    ])
    expect ran.exit_code == 0 and ran.stderr.contains("0 demoted")
    expect ran.stdout
      == "Llovía.\r\{--Y --}\{>>#1 Ana suggests this<<}\{++\n++}\{>>#2 Luis suggests this<<}se fue.\r"
  })
}
