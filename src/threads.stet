// Reads the replies in a marked copy, which are comments such as "↳↳ Luis: No sé."
import unicode
import ./critic { Fault, Token }
import ./marks { Reply, Writer }

const arrow = "↳"

// One mark's replies. The first level has those with one arrow, the next those with two, and so on.
pub type Thread { levels: List<List<Answer>> }

// `parent` is the index, in the level above, of the reply that this one answers.
data Answer { reply: Reply, parent: Size? }

pub fn Thread.new() -> Thread { Thread { levels: [] } }

pub fn is_reply(comment: Token) -> Bool {
  claim if comment.added.starts_with("↳") { result }

  unpadded(comment.added).starts_with(arrow)
}

pub fn Thread.add(edit self, comment: Token) {
  require is_reply(comment)
  claim if succeeds { @has(comment) }
  claim every earlier: Token {
    if (old self).has(earlier) { @has(earlier) }
  }

  (level, reply) = parse(comment.added) else fail Fault {
    at: comment.at,
    message: "a reply needs a name and a colon, as in «↳ Luis: Sí.»",
  }

  if level > @levels.size {
    message = "a reply with {level + 1} arrows has no reply with {level} to answer"
    fail Fault { at: comment.at, message }
  }

  if level == @levels.size { @levels.push([]) }
  parent: Size? = if level == 0 { none } else { @levels[level - 1].size - 1 }
  @levels[level].push(Answer { reply, parent })
}

pub spec fn Thread.is_empty(self) -> Bool { @levels.is_empty() }

pub spec fn Thread.has(self, comment: Token) -> Bool {
  parse(comment.added) is some((level, reply))
    and level < @levels.size
    and any answer in @levels[level] { answer.reply == reply }
}

// Also returns the reply's level.
fn parse(comment: Str) -> (Size, Reply)? {
  var level = 0, rest = try unpadded(comment).strip_prefix(arrow)
  while rest.strip_prefix(arrow) is some(after) {
    level += 1
    rest = after
  }

  (name, some(words)) = rest.cut(':') else return none
  writer = try Writer.of(unicode.trim_where(name, is_spacing))
  (level, Reply { writer, text: unpadded(words) })
}

fn unpadded(text: Str) -> Str { unicode.split_prefix_where(text, is_spacing).1 }

fn is_spacing(character: Char) -> Bool { character.is_space() and character is not '\n' | '\r' }

// Returns the replies to the mark, each with its own replies inside it.
pub fn Thread.nested(self) -> List<Reply> {
  var levels = copy @levels, replies = List<Reply>()
  while levels.pop() is some(deepest) {
    for answer in take deepest {
      if answer.parent is some(parent) {
        levels[levels.size - 1][parent].reply.replies.push(take answer.reply)
      } else {
        replies.push(take answer.reply)
      }
    }
  }

  replies
}
