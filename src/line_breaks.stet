// What a line break is: an LF, a CR LF or a lone CR.
//
// Some steps don't treat a lone CR as they do the other two, and each says so where it's defined:
// `line_after_by_lf` below, and all that compares texts by `story.standard_spelling`.

pub const line_break_bytes = ascii_set("\r\n")

pub fn is_line_break(letter: Str) -> Bool { letter is "\n" | "\r\n" | "\r" }

pub fn has_only_line_breaks(text: Str) -> Bool {
  text.bytes.all(byte => line_break_bytes.has(byte))
}

// Returns the text with this spelling for each of its line breaks.
pub fn respell(text: Str, spelling: Str) -> Text {
  text.replace("\r\n", "\n").replace("\r", "\n").replace("\n", spelling)
}

// Returns the number of the line on which the text ends. `merge` names a copy's fault by this.
pub fn line_after(text: Str) -> Int {
  lone_crs = text.count("\r") - text.count("\r\n")
  line_after_by_lf(text) + lone_crs
}

// The same, but a lone CR doesn't end a line. `reject` names a broken tag by this.
pub fn line_after_by_lf(text: Str) -> Int { 1 + text.count("\n") }
