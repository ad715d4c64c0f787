// The command, `onecopy`. Only this module touches files.
import cli
import file_details
import io
import system
import ./critic
import ./formats { Format }
import ./manuscript
import ./marks { Mark }
import ./merge
import ./report
import ./story { Story }

// Merges readers' overlapping comments and suggestions into one CriticMarkup copy of a story.
type Command =
  | merge(story: cli.File, marks: MarkFiles, Outputs)  // write the annotated copy and its report
  | reject(manuscript: cli.File)  // print a copy's text with every suggestion rejected

type MarkFiles = List<cli.File> where it.size > 0

data Outputs {
  out: cli.File?,     // save the copy here, in place of printing it
  report: cli.File?,  // save the report here, in place of printing it on standard error
}

Command is cli.Cli
Outputs is cli.Cli { out as "-o --out FILE", report as "-r --report FILE" }

table Stream | title: Str {
  stdout     | "standard output"
  stderr     | "standard error"
}

// Where an output goes. Saving replaces a file, and printing adds to what's in the stream.
type Target = saved(cli.File) | printed(Stream)

// A file that can't be read or looked at fails with an `io.Error`, which `main` takes as unusable.
type Failure = bad_input(lines: List<Text>) | unusable_file(Text) | write_failed(Text)

// Nothing else can change a file.
claim never uses files except [files.read, io.save_or_print]
claim never uses io.save_or_print except [save_or_print]
claim never uses save_or_print except [run_merge, run_reject]

// The files are read in the order of their names, so the command line's order favors nobody.
fn read_marks(story: Story, files: [cli.File]) -> List<Mark> {
  claim if succeeds { marks.are_in(story, result) }

  check_named_once(files)
  var all_marks = List<Mark>(), problems = List<Text>()
  for file in files.sorted_by(each => each.text()) {
    contents = io.read_text(file.path())
    format = Format.of(file.text())
    all_marks.append(format.read(story, file.text(), contents) catch e {
      problems.extend(e.lines)
      continue
    })
  }

  if not problems.is_empty() { fail Failure.bad_input(problems) }
  all_marks
}

// A file is known by its device and inode, which are the same by any path or link.
fn check_named_once(files: [cli.File]) {
  var names = Map<(Int, Int), Text>()
  for file in files {
    stat = io.stat(file.path()) else continue  // Reading it will say that it's missing.
    if names.get((stat.device, stat.inode)) is some(name) {
      alias = if name == file.text() { "" } else { ", the second time as {file.text()}" }
      fail Failure.unusable_file("{name} is named twice{alias}")
    }

    names[(stat.device, stat.inode)] = file.text()
  }
}

fn Target.of(option: cli.File?, usual: Stream) -> Target {
  file = option else return :printed(usual)
  match file.text() {
    "/dev/stdout" | "/dev/fd/1" => :printed(:stdout)
    "/dev/stderr" | "/dev/fd/2" => :printed(:stderr)
    else => :saved(file)
  }
}

fn Target.path(self) -> Path {
  match self {
    :saved(file) => file.path()
    :printed(:stdout) => "/dev/stdout"
    :printed(:stderr) => "/dev/stderr"
  }
}

fn Target.title(self) -> Str {
  match self {
    :saved(file) => file.text()
    :printed(stream) => stream.title
  }
}

fn Target.replaced_files(self) -> List<cli.File> {
  if self is :saved(file) { [file] } else { [] }
}

// A stream counts if the shell sent it to a file, but one terminal can serve for input and output.
fn check_apart(target: Target, others: [cli.File]) {
  claim if succeeds and target is :saved(file) {
    every other in others {
      any io.is_same_file(a, b) returned false {
        identical(a, file.path()) and identical(b, other.path())
      }
    }
  }

  if target is :printed(_) and io.stat(target.path())?.kind != :file { return }
  for other in others {
    is_same = io.is_same_file(target.path(), other.path())

    // If a path can't be followed, reading or saving it will say why.
    will_be_same = name_one_new_file(target.path(), other.path()) catch _ { false }
    if is_same or will_be_same or (target is :saved(file) and file.text() == other.text()) {
      fail Failure.unusable_file("writing {target.title()} would overwrite {other.text()}")
    }
  }
}

// Two names for a file that doesn't exist yet each lie within the other.
fn name_one_new_file(a: Path, b: Path) -> Bool {
  if io.stat(a) is not none or io.stat(b) is not none { return false }
  (first, second) = (file_details.resolve_link(a), file_details.resolve_link(b))
  io.is_within(first, second) and io.is_within(second, first)
}

// A reader's file may have been left out of the inputs, as by `-o *.md`.
fn check_unmarked(story: Story, target: Target) {
  :saved(file) = target else return
  if has_marks(story, file) {
    fail Failure.unusable_file(
      "writing {file.text()} would overwrite a reader's marks on this story"
    )
  }
}

fn has_marks(story: Story, file: cli.File) -> Bool {
  if io.stat(file.path())?.kind != :file { return false }
  contents = io.read_text(file.path()) catch io.Error { reason: :not_utf8 | :denied, .. } {
    return false
  }

  possible_formats(file).any(format => {
    found = format.read(story, file.text(), contents) catch _ { return false }
    not found.is_empty()
  })
}

// A file's name says how it's read, but a link of any name can lead to either kind, by any reader.
fn possible_formats(file: cli.File) -> List<Format> {
  is_link = file_details.metadata(file.path(), follow: false)?.kind == :link
  if is_link { [:marked_copy(reader: "anyone"), :json] } else { [Format.of(file.text())] }
}

fn save_or_print(target: Target, text: Str) {
  claim before io.save_or_print(path, _) {
    if target is :saved(file) { identical(path, file.path()) } else { path is none }
  }

  claim if succeeds and target is :printed(:stderr) { Stderr.write returned :done }
  claim if succeeds and target is not :printed(:stderr) { io.save_or_print returned _ }

  if target is :printed(:stderr) {
    if Stderr.write(text) is :failed(reason) {
      fail Failure.write_failed("standard error: {reason}")
    }

    return
  }

  out: Path? = if target is :saved(file) { file.path() } else { none }
  io.save_or_print(out, add => add(text)) catch e { fail Failure.write_failed(e.unquoted()) }
}

fn run_merge(story_file: cli.File, mark_files: [cli.File], outputs: Outputs) {
  // Nothing is written until its target has been found to be none of the inputs.
  claim before save_or_print(target, _) {
    any check_apart(checked, others) returned _ {
      identical(checked, target) and ([story_file] + mark_files).is_prefix_of(others)
    }
  }

  // Nor until both outputs have been found to hold no reader's marks.
  claim before save_or_print(_, _) {
    every target in [Target.of(outputs.out, :stdout), Target.of(outputs.report, :stderr)] {
      any check_unmarked(_, checked) returned _ { identical(checked, target) }
    }
  }

  // It only succeeds if the copy and the report were both written.
  claim if succeeds {
    any save_or_print(target, _) returned _ { identical(target, Target.of(outputs.out, :stdout)) }
  }

  claim if succeeds {
    any save_or_print(target, _) returned _ {
      identical(target, Target.of(outputs.report, :stderr))
    }
  }

  inputs: List<cli.File> = [story_file] + mark_files
  copy_target = Target.of(outputs.out, :stdout)
  report_target = Target.of(outputs.report, :stderr)
  check_apart(copy_target, inputs + report_target.replaced_files())
  check_apart(report_target, inputs + copy_target.replaced_files())

  story = Story(io.read_text(story_file.path()))
  check_unmarked(story, copy_target)
  check_unmarked(story, report_target)

  merged = merge.merge(story, read_marks(story, mark_files))
  annotated = manuscript.write(story, merged)
  summary = report.write(story, merged)

  // The report is saved first, so that there's never a new copy without one.
  if outputs.report is not none {
    save_or_print(report_target, summary)

    // On a disk that ignores case, "out" and "OUT" only match once the file exists.
    check_apart(copy_target, report_target.replaced_files())
  }

  save_or_print(copy_target, annotated)
  if outputs.report is none { save_or_print(report_target, summary) }
}

fn run_reject(file: cli.File) {
  claim before save_or_print(target, _) { target is :printed(_) }

  check_apart(:printed(:stdout), [file])
  annotated = io.read_text(file.path())
  text = critic.reject_all(annotated) catch e { fail Failure.bad_input(["{file.text()}, {e}"]) }
  save_or_print(:printed(:stdout), text)
}

fn run(command: Command) {
  match command {
    :merge(story_file, mark_files, outputs) => run_merge(story_file, mark_files, outputs)
    :reject(file) => run_reject(file)
  }
}

fn complain(exit_code: u8, lines: [Text]) -> u8 {
  for line in lines { Log.line("onecopy: {system.unquoted_line(line)}") }
  exit_code
}

fn main() -> u8 {
  command = cli.read<Command>("onecopy") catch e { return cli.report(e) }
  run(command) catch e {
    return match e {
      Failure(:bad_input(lines)) => complain(1, lines)
      Failure(:unusable_file(message)) => complain(2, [message])
      io.Error(error) => complain(2, [error.unquoted()])
      Failure(:write_failed(message)) => complain(3, [message])
    }
  }

  0
}
