fn replies_in(comments: [Str]) -> List<Reply> {
  var thread = Thread()
  for at, added in comments { thread.add(Token { at, tag: :comment, added }) }
  thread.nested()
}

// Returns who answers whom, as in "A(B C) D".
fn outline(replies: [Reply]) -> Text {
  var names = List<Text>()
  for reply in replies {
    answers = if reply.replies.is_empty() { "" } else { "({outline(reply.replies)})" }
    names.push("{reply.writer}{answers}")
  }

  names.join(" ")
}

test "only the spaces around a reply's name and after its first colon are dropped" {
  expect replies_in(["↳  María José :\u{a0}\t Sí: la avenida. ", "↳Eva:", "↳ Teo: \r\n a"]) == [
    Reply { writer: "María José", text: "Sí: la avenida. " },
    Reply { writer: "Eva", text: "" },
    Reply { writer: "Teo", text: "\r\n a" },
  ]
}

test "a reply answers the latest one with an arrow fewer" {
  expect outline(replies_in(["↳A:", "↳↳B:", "↳↳C:", "↳↳↳D:", "↳E:", "↳↳F:"])) == "A(B C(D)) E(F)"
  expect outline(replies_in(["↳A:", "↳↳B:", "↳C:", "↳↳↳D:"])) == "A(B(D)) C"
}

test "a reply needs a name, a colon and something to answer" {
  expect replies_in([each("↳", "↳ Luis", "↳: Sí", "↳ \n: Sí", "↳↳ Luis: Sí")]) fails Fault { .. }
  expect replies_in(["↳A:", "↳↳↳B:"]) fails Fault {
    at: 1,
    message: "a reply with 3 arrows has no reply with 2 to answer",
  }
}
