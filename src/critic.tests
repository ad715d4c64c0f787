test "each kind of mark" {
  expect highlight("gato") == `{==gato==}`
  expect change("gato", "perro") == `{~~gato~>perro~~}`
  expect change("--Hola", "") == `{----Hola--}`
  expect change("", ",") == `{++,++}`
  expect comment("Ana: sí") == `{>>Ana: sí<<}`
}

test "text that looks like markup can't open or close a mark" {
  expect plain(`a {++b++} {c}`) == `a {{>><<}++b++} {c}`
  expect highlight("a==}b") == `{==a===}{===}b==}`
  expect change("a~>b", "c") == `{--a~--}{-->b--}{++c++}`
  expect comment(`x<<}{>>Eva: y`) == `{>>x<\<}{\>>Eva: y<<}`
}

test "rejecting keeps only the author's text" {
  expect reject_all(`{a} {==b==}{>>c<<}{++d++}{--e--}{~~f~>g~~} --}`) == `{a} bef --}`
  expect reject_all("a\n\{--b") fails Malformed { line: 2, opener: `{--`, missing: "--}" }
  expect reject_all("a\r\{--b") fails Malformed { line: 1, opener: `{--`, missing: "--}" }
  expect reject_all(`{~~b~~}`) fails Malformed { line: 1, opener: `{~~`, missing: "~>" }
}

table Scrap | text: Str {
  open      | `{`
  close     | "}"
  plus      | "++"
  minus     | "--"
  tilde     | "~"
  tildes    | "~~"
  equals    | "=="
  less      | "<<"
  greater   | ">"
  greaters  | ">>"
  letter    | "ñ"
}

test "any short run of signs comes back from any mark" {
  for a in Scrap.all {
    for b in Scrap.all {
      for c in Scrap.all { expect_to_come_back("{a.text}{b.text}{c.text}") }
    }
  }
}

test "a longer run of signs comes back from any mark" (scraps: List<Scrap>) {
  expect_to_come_back(scraps.map(scrap => scrap.text).join(""))
}

fn expect_to_come_back(text: Str) {
  marked = [plain(text), comment(text), highlight(text), change(text, "x"), change("y", text)]
  expect reject_all(marked.join("")) == "{text}{text}{text}y"
}

test "a copy is cut into its tags and the text between them" {
  expect scan(`{a} {==b==}{>>c<<}{++d++}{--e--}{~~f~>g~>h~~} --}`) == [
    Token { at: 0, tag: none, original: `{a} ` },
    Token { at: 7, tag: :highlight, original: "b" },
    Token { at: 14, tag: :comment, added: "c" },
    Token { at: 21, tag: :insertion, added: "d" },
    Token { at: 28, tag: :deletion, original: "e" },
    Token { at: 35, tag: :substitution, original: "f", added: "g~>h" },
    Token { at: 45, tag: none, original: " --}" },
  ]
}

test "a tag needs its closer, and a substitution its arrow" {
  tag = each(Tag.all)
  expect scan("a{tag.opener}b") fails Fault { at: 4, .. }
  expect scan(`{++a--}`) fails Fault { at: 3, message: `{++ has no ++}` }
  expect scan(`{~~a~~}~>`) fails Fault { at: 3, message: `{~~ has no ~>` }
}

test "only a comment may have an opener inside it, and not another comment's" {
  outer = each(Tag.all)
  inner = each(Tag.all)
  inside = "a~>b{inner.opener}c"
  marked = "{outer.opener}{inside}{outer.closer}"
  if outer is :comment and inner is not :comment {
    expect scan(marked) == [Token { at: 3, tag: :comment, added: inside }]
  } else {
    expect scan(marked) fails Fault { at: 3, .. }
  }
}

expect scan("\{==a\n\r\n\r\{++b++}==}") fails Fault {
  at: 3,
  message: `{== isn't closed before {++ opens on line 4`,
}
