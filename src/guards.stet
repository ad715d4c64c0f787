// Refuses an output that would overwrite something that has to be kept (rule 7).
part of main

// Neither output may be an input, or the file that the other one replaces.
fn check_outputs_apart(outputs: Outputs, inputs: [cli.File]) {
  (copy_target, report_target) = (outputs.copy_target(), outputs.report_target())
  check_apart(copy_target, inputs + report_target.replaced_files())
  check_apart(report_target, inputs + copy_target.replaced_files())
}

// A stream counts if the shell sent it to a file, but one terminal can serve for input and output.
fn check_apart(target: Target, others: [cli.File]) {
  claim if succeeds and target is :saved(file) {
    every other in others {
      any io.is_same_file(a, b) returned false {
        identical(a, file.path()) and identical(b, other.path())
      }
    }
  }

  if target is :printed(_) and io.stat(target.path())?.kind != :file { return }
  for other in others {
    if would_overwrite(target, other) {
      fail Failure.unusable_file("writing {target.title()} would overwrite {other.text()}")
    }
  }
}

fn would_overwrite(target: Target, other: cli.File) -> Bool {
  if io.is_same_file(target.path(), other.path()) { return true }
  will_be_same = name_one_new_file(target.path(), other.path()) catch _ { false }
  if will_be_same { return true }

  // Neither of those can tell if a path can't be followed, as when "a" in "a/b" isn't a folder. One
  // name is still one file, and for any other name, reading or saving it will say what's wrong.
  target is :saved(file) and file.text() == other.text()
}

// Two names for a file that doesn't exist yet each lie within the other.
fn name_one_new_file(a: Path, b: Path) -> Bool {
  if io.stat(a) is not none or io.stat(b) is not none { return false }
  (first, second) = (file_details.resolve_link(a), file_details.resolve_link(b))
  io.is_within(first, second) and io.is_within(second, first)
}

// A reader's file may have been left out of the inputs, as by `-o *.md`.
fn check_outputs_unmarked(outputs: Outputs, story: Story) {
  check_unmarked(story, outputs.copy_target())
  check_unmarked(story, outputs.report_target())
}

fn check_unmarked(story: Story, target: Target) {
  :saved(file) = target else return
  if has_marks(story, file) {
    fail Failure.unusable_file(
      "writing {file.text()} would overwrite a reader's marks on this story"
    )
  }
}

fn has_marks(story: Story, file: cli.File) -> Bool {
  if io.stat(file.path())?.kind != :file { return false }
  contents = io.read_text(file.path()) catch io.Error { reason: :not_utf8 | :denied, .. } {
    return false
  }

  possible_formats(file).any(format => {
    found = format.read(story, file.text(), contents) catch _ { return false }
    not found.is_empty()
  })
}

// A file's name says how it's read, but a link of any name can lead to either kind, by any reader.
fn possible_formats(file: cli.File) -> List<Format> {
  is_link = file_details.metadata(file.path(), follow: false)?.kind == :link
  if is_link { [:marked_copy(reader: "anyone"), :json] } else { [Format.of(file.text())] }
}
