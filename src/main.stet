// The command, `onecopy`. Only this module touches files.
import cli
import io
import system
import ./critic
import ./manuscript
import ./marks { Mark }
import ./merge
import ./report
import ./story { Story }

// Merges readers' overlapping comments and suggestions into one CriticMarkup copy of a story.
type Command =
  | merge(story: cli.File, marks: MarkFiles, Outputs)  // write the annotated copy and its report
  | reject(manuscript: cli.File)  // print a copy's text with every suggestion rejected

type MarkFiles = List<cli.File> where it.size > 0

data Outputs {
  out: cli.File?,     // save the copy here, in place of printing it
  report: cli.File?,  // save the report here, in place of printing it on standard error
}

Command is cli.Cli
Outputs is cli.Cli { out as "-o --out FILE", report as "-r --report FILE" }

type Failure = bad_input(lines: List<Text>) | unusable_file(Text) | write_failed(Text)

// Nothing else can change a file.
claim never uses files except [files.read, io.save_or_print]
claim never uses io.save_or_print except [save_or_print]
claim never uses save_or_print except [run_merge, run_reject]

fn read_text(file: cli.File) -> Text {
  io.read_text(file.path()) catch e { fail Failure.unusable_file(e.unquoted()) }
}

// The files are read in the order of their names, so the command line's order favors nobody.
fn read_marks(story: Story, files: [cli.File]) -> List<Mark> {
  claim if succeeds { marks.are_in(story, result) }

  var all_marks = List<Mark>(), problems = List<Text>()
  for file in files.sorted_by(each => each.text()) {
    contents = read_text(file)
    all_marks.append(marks.read(story, file.text(), contents) catch e {
      problems.extend(e.lines)
      continue
    })
  }

  if not problems.is_empty() { fail Failure.bad_input(problems) }
  all_marks
}

fn check_apart(output: cli.File?, others: [cli.File]) {
  claim if succeeds and output is some(target) {
    every other in others {
      any io.is_same_file(a, b) returned false {
        identical(a, target.path()) and identical(b, other.path())
      }
    }
  }

  file = output else return
  for other in others {
    is_same = io.is_same_file(file.path(), other.path()) catch e {
      fail Failure.unusable_file(e.unquoted())
    }

    if is_same or file.text() == other.text() {
      fail Failure.unusable_file("writing {file.text()} would overwrite {other.text()}")
    }
  }
}

fn save_or_print(file: cli.File?, text: Str) {
  claim before io.save_or_print(path, _) { identical(path, file?.path()) }
  claim if succeeds { io.save_or_print returned _ }

  io.save_or_print(file?.path(), add => add(text)) catch e {
    fail Failure.write_failed(e.unquoted())
  }
}

fn print_on_stderr(text: Str) {
  if Stderr.write(text) is :failed(reason) {
    fail Failure.write_failed(io.error("standard error", reason).unquoted())
  }
}

fn run_merge(story_file: cli.File, mark_files: [cli.File], outputs: Outputs) {
  // No file is saved until it's been found to be none of the inputs.
  claim before save_or_print(target, _) {
    target is none or any check_apart(output, others) returned _ {
      identical(output, target) and ([story_file] + mark_files).is_prefix_of(others)
    }
  }

  // It only succeeds if the copy and the report were both written.
  claim if succeeds {
    any save_or_print(target, _) returned _ { identical(target, outputs.out) }
  }

  claim if succeeds and outputs.report is not none {
    any save_or_print(target, _) returned _ { identical(target, outputs.report) }
  }

  claim if succeeds and outputs.report is none { Stderr.write returned :done }

  var in_use: List<cli.File> = [story_file] + mark_files
  check_apart(outputs.report, in_use)
  if outputs.report is some(file) { in_use.push(file) }
  check_apart(outputs.out, in_use)

  story = Story(read_text(story_file))
  merged = merge.merge(story, read_marks(story, mark_files))
  annotated = manuscript.write(story, merged)
  summary = report.write(story, merged)

  // The report is saved first, so that there's never a new copy without one.
  if outputs.report is some(file) {
    save_or_print(file, summary)
    check_apart(outputs.out, [file])  // Two names for a new file only match once it exists.
  }

  save_or_print(outputs.out, annotated)
  if outputs.report is none { print_on_stderr(summary) }
}

fn run_reject(file: cli.File) {
  claim before save_or_print(target, _) { target is none }

  annotated = read_text(file)
  text = critic.reject_all(annotated) catch e { fail Failure.bad_input(["{file.text()}, {e}"]) }
  save_or_print(none, text)
}

fn run(command: Command) {
  match command {
    :merge(story_file, mark_files, outputs) => run_merge(story_file, mark_files, outputs)
    :reject(file) => run_reject(file)
  }
}

fn complain(exit_code: u8, lines: [Text]) -> u8 {
  for line in lines { Log.line("onecopy: {system.unquoted_line(line)}") }
  exit_code
}

fn main() -> u8 {
  command = cli.read<Command>("onecopy") catch e { return cli.report(e) }
  run(command) catch failure {
    return match failure {
      :bad_input(lines) => complain(1, lines)
      :unusable_file(message) => complain(2, [message])
      :write_failed(message) => complain(3, [message])
    }
  }

  0
}
