// The command, `onecopy`. Only this module, with its two parts, touches files.
part guards, targets

import cli
import file_details
import io
import system
import ./critic
import ./formats { Format }
import ./manuscript
import ./marks { Mark }
import ./merge
import ./report
import ./story { Story }

// Merges readers' overlapping comments and suggestions into one CriticMarkup copy of a story.
type Command =
  | merge(story: cli.File, marks: MarkFiles, Outputs)  // write the annotated copy and its report
  | reject(manuscript: cli.File)  // print a copy's text with every suggestion rejected

type MarkFiles = List<cli.File> where it.size > 0

data Outputs {
  out: cli.File?,     // save the copy here, in place of printing it
  report: cli.File?,  // save the report here, in place of printing it on standard error
}

Command is cli.Cli
Outputs is cli.Cli { out as "-o --out FILE", report as "-r --report FILE" }

// A file that can't be read or looked at fails with an `io.Error`, which `main` takes as unusable.
type Failure = bad_input(lines: List<Text>) | unusable_file(Text) | write_failed(Text)

// Nothing else can change a file.
claim never uses files except [files.read, io.save_or_print]
claim never uses io.save_or_print except [save_or_print]
claim never uses save_or_print except [run_merge, run_reject]

// The files are read in the order of their names, so the command line's order favors nobody.
fn read_marks(story: Story, files: [cli.File]) -> List<Mark> {
  claim if succeeds { marks.are_in(story, result) }

  check_named_once(files)
  var all_marks = List<Mark>(), problems = List<Text>()
  for file in files.sorted_by(each => each.text()) {
    contents = io.read_text(file.path())
    format = Format.of(file.text())
    all_marks.append(format.read(story, file.text(), contents) catch e {
      problems.extend(e.lines)
      continue
    })
  }

  if not problems.is_empty() { fail Failure.bad_input(problems) }
  all_marks
}

// A file is known by its device and inode, which are the same by any path or link.
fn check_named_once(files: [cli.File]) {
  var names = Map<(Int, Int), Text>()
  for file in files {
    stat = io.stat(file.path()) else continue  // Reading it will say that it's missing.
    if names.get((stat.device, stat.inode)) is some(name) {
      alias = if name == file.text() { "" } else { ", the second time as {file.text()}" }
      fail Failure.unusable_file("{name} is named twice{alias}")
    }

    names[(stat.device, stat.inode)] = file.text()
  }
}

fn run_merge(story_file: cli.File, mark_files: [cli.File], outputs: Outputs) {
  // Nothing is written until its target has been found to be none of the inputs.
  claim before save_or_print(target, _) {
    any check_apart(checked, others) returned _ {
      identical(checked, target) and ([story_file] + mark_files).is_prefix_of(others)
    }
  }

  // Nor until both outputs have been found to hold no reader's marks.
  claim before save_or_print(_, _) {
    every target in [Target.of(outputs.out, :stdout), Target.of(outputs.report, :stderr)] {
      any check_unmarked(_, checked) returned _ { identical(checked, target) }
    }
  }

  // It only succeeds if the copy and the report were both written.
  claim if succeeds {
    any save_or_print(target, _) returned _ { identical(target, Target.of(outputs.out, :stdout)) }
  }

  claim if succeeds {
    any save_or_print(target, _) returned _ {
      identical(target, Target.of(outputs.report, :stderr))
    }
  }

  check_outputs_apart(outputs, [story_file] + mark_files)
  story = Story(io.read_text(story_file.path()))
  check_outputs_unmarked(outputs, story)

  merged = merge.merge(story, read_marks(story, mark_files))
  write_outputs(outputs, manuscript.write(story, merged), report.write(story, merged))
}

fn run_reject(file: cli.File) {
  claim before save_or_print(target, _) { target is :printed(_) }

  check_apart(:printed(:stdout), [file])
  annotated = io.read_text(file.path())
  text = critic.reject_all(annotated) catch e { fail Failure.bad_input(["{file.text()}, {e}"]) }
  save_or_print(:printed(:stdout), text)
}

fn run(command: Command) {
  match command {
    :merge(story_file, mark_files, outputs) => run_merge(story_file, mark_files, outputs)
    :reject(file) => run_reject(file)
  }
}

fn complain(exit_code: u8, lines: [Text]) -> u8 {
  for line in lines { Log.line("onecopy: {system.unquoted_line(line)}") }
  exit_code
}

fn main() -> u8 {
  command = cli.read<Command>("onecopy") catch e { return cli.report(e) }
  run(command) catch e {
    return match e {
      Failure(:bad_input(lines)) => complain(1, lines)
      Failure(:unusable_file(message)) => complain(2, [message])
      io.Error(error) => complain(2, [error.unquoted()])
      Failure(:write_failed(message)) => complain(3, [message])
    }
  }

  0
}
