// Where the copy and the report go, and the order in which they're written.
part of main

table Stream | title: Str {
  stdout     | "standard output"
  stderr     | "standard error"
}

// Where an output goes. Saving replaces a file, and printing adds to what's in the stream.
type Target = saved(cli.File) | printed(Stream)

fn Target.of(option: cli.File?, usual: Stream) -> Target {
  file = option else return :printed(usual)
  match file.text() {
    "/dev/stdout" | "/dev/fd/1" => :printed(:stdout)
    "/dev/stderr" | "/dev/fd/2" => :printed(:stderr)
    else => :saved(file)
  }
}

fn Target.path(self) -> Path {
  match self {
    :saved(file) => file.path()
    :printed(:stdout) => "/dev/stdout"
    :printed(:stderr) => "/dev/stderr"
  }
}

fn Target.title(self) -> Str {
  match self {
    :saved(file) => file.text()
    :printed(stream) => stream.title
  }
}

fn Target.replaced_files(self) -> List<cli.File> {
  if self is :saved(file) { [file] } else { [] }
}

fn Outputs.copy_target(self) -> Target { Target.of(@out, :stdout) }

fn Outputs.report_target(self) -> Target { Target.of(@report, :stderr) }

fn write_outputs(outputs: Outputs, annotated: Str, summary: Str) {
  (copy_target, report_target) = (outputs.copy_target(), outputs.report_target())

  // The report is saved first, so that there's never a new copy without one.
  if outputs.report is not none {
    save_or_print(report_target, summary)

    // On a disk that ignores case, "out" and "OUT" only match once the file exists.
    check_apart(copy_target, report_target.replaced_files())
  }

  save_or_print(copy_target, annotated)
  if outputs.report is none { save_or_print(report_target, summary) }
}

fn save_or_print(target: Target, text: Str) {
  claim before io.save_or_print(path, _) {
    if target is :saved(file) { identical(path, file.path()) } else { path is none }
  }

  claim if succeeds and target is :printed(:stderr) { Stderr.write returned :done }
  claim if succeeds and target is not :printed(:stderr) { io.save_or_print returned _ }

  if target is :printed(:stderr) {
    if Stderr.write(text) is :failed(reason) {
      fail Failure.write_failed("standard error: {reason}")
    }

    return
  }

  out: Path? = if target is :saved(file) { file.path() } else { none }
  io.save_or_print(out, add => add(text)) catch e { fail Failure.write_failed(e.unquoted()) }
}
