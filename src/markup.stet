// What CriticMarkup means to an editor, for the claims of those who write it and read it. It shares
// nothing with critic.stet, so that a slip there can't change both.

pub spec type Verdict = accept | reject

pub spec fn opens(marked: [u8]) -> Bool {
  marked.size >= 3
    and marked[0] == '{'
    and marked[1] == marked[2]
    and marked[1] is '+' | '-' | '~' | '=' | '>'
}

pub spec fn closer_of(sign: u8) -> [u8] {
  if sign == '>' { ['<', '<', '}'] } else { [sign, sign, '}'] }
}

// An opener, a closer or an arrow starts here.
pub spec fn is_sign_at(text: [u8], at: Int) -> Bool {
  0 <= at
    and ((at + 2 <= text.size and text[at] == '~' and text[at + 1] == '>')
      or (at + 3 <= text.size
        and text[at] == '{'
        and text[at + 1] == text[at + 2]
        and text[at + 1] is '+' | '-' | '~' | '=' | '>')
      or (at + 3 <= text.size
        and text[at + 2] == '}'
        and text[at] == text[at + 1]
        and text[at] is '+' | '-' | '~' | '=' | '<'))
}

// What's left of one tag, or none if it's a substitution with no arrow.
pub spec fn kept(sign: u8, inside: [u8], verdict: Verdict) -> [u8]? {
  match sign {
    '+' => if verdict is :accept { inside } else { inside[..0] }
    '-' => if verdict is :reject { inside } else { inside[..0] }
    '=' => inside
    '~' => {
      arrow = try inside.find_bytes("~>")
      if verdict is :reject { inside[..arrow] } else { inside[arrow + 2..] }
    }
    else => inside[..0]
  }
}

// The text once every suggestion has had this verdict, or none if the markup is malformed.
pub spec fn resolved(marked: [u8], verdict: Verdict) -> [u8]? {
  decreases marked.size

  if marked.is_empty() { return marked }
  if not opens(marked) { return marked[..1] + try resolved(marked[1..], verdict) }
  size = try marked[3..].find_bytes(closer_of(marked[1]))
  head = try kept(marked[1], marked[3..3 + size], verdict)
  head + try resolved(marked[6 + size..], verdict)
}

pub spec fn reads_as(marked: [u8], rejected: [u8], accepted: [u8]) -> Bool {
  resolved(marked, :reject) == rejected and resolved(marked, :accept) == accepted
}

pub spec fn followed_by(head: [u8], tail: [u8]?) -> [u8]? { head + try tail }

// Text with no opener in it means itself.
pub proof fn plain_text_is_kept(text: [u8], rest: [u8], verdict: Verdict) {
  require every at in 0..text.size { not opens((text + rest)[at..]) }
  claim resolved(text + rest, verdict) == followed_by(text, resolved(rest, verdict))
  decreases text.size

  if not text.is_empty() { plain_text_is_kept(text[1..], rest, verdict) }
}

pub proof fn skips_to(marked: [u8], brace: Int, verdict: Verdict) {
  require 0 <= brace <= marked.size, every at in 0..brace { marked[at] != '{' }
  claim resolved(marked, verdict)
    == followed_by(marked[..brace], resolved(marked[brace..], verdict))
}

// A tag ends at its own closer, if there's none inside it.
pub proof fn a_tag_is_read_whole(sign: u8, inside: [u8], verdict: Verdict) {
  require sign is '+' | '-' | '~' | '=' | '>', inside.find_bytes(closer_of(sign)) is none
  claim resolved(['{', sign, sign] + inside + closer_of(sign), verdict)
    == kept(sign, inside, verdict)

  spec marked = ['{', sign, sign] + inside + closer_of(sign)
  prove appears_at(marked[3..], closer_of(sign), inside.size)

  // A closer has its only brace at its end, so none can start inside and run into the real one.
  prove marked[3..].find_bytes(closer_of(sign)) == inside.size
}

// So it meets any other text safely, on both sides.
pub spec fn is_braced(marked: [u8]) -> Bool {
  marked.is_empty() or (marked[0] == '{' and marked[marked.size - 1] == '}')
}

// No opener can form where these two meet.
pub spec fn meet_safely(left: [u8], right: [u8]) -> Bool {
  left.is_empty() or right.is_empty() or left[left.size - 1] == '}' or right[0] == '{'
}

pub proof fn joins(left: [u8], right: [u8]) {
  require meet_safely(left, right)
  claim every verdict: Verdict {
    if resolved(left, verdict) is some(head) and resolved(right, verdict) is some(tail) {
      resolved(left + right, verdict) == head + tail
    }
  }

  joined_markup_resolves_in_turn(left, right, :reject)
  joined_markup_resolves_in_turn(left, right, :accept)  // The other verdict goes the same way.
}

proof fn joined_markup_resolves_in_turn(left: [u8], right: [u8], verdict: Verdict) {
  require meet_safely(left, right)
  claim if resolved(left, verdict) is some(head) and resolved(right, verdict) is some(tail) {
    resolved(left + right, verdict) == head + tail
  }

  decreases left.size

  spec both = left + right
  if not left.is_empty() {
    prove opens(both) == opens(left)
    if not opens(left) {
      joined_markup_resolves_in_turn(left[1..], right, verdict)
    } else if left[3..].find_bytes(closer_of(left[1])) is some(size) {
      prove appears_at(both[3..], closer_of(left[1]), size)

      prove both[3..].find_bytes(closer_of(left[1])) == size
      joined_markup_resolves_in_turn(left[6 + size..], right, verdict)
    }
  }
}
