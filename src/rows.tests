fn notes_in(marked: Str) -> List<Note> { gather(critic.scan(marked)) }

fn note(form: Form, start: Size, end: Size, comment: Str = "") -> Note {
  Note { form, start, end, comment }
}

test "changes that touch are one mark, and so are highlights" {
  gap = each("", `{>><<}`)
  expect notes_in([`a{--b--}`, `{++x++}`, `{~~c~>y~~}`, `{==d==}`, `{==e==}`].join(gap))
    == [note(:change("xy"), 1, 3), note(:on_passage, 3, 5)]
}

test "text or a comment between two tags keeps their marks apart" {
  expect notes_in(`{--a--} {++x++}{>>c<<}{++y++}`)
    == [note(:change(""), 0, 1), note(:change("x"), 2, 2, "c"), note(:change("y"), 2, 2)]
  expect notes_in(`{==a==}{>> <<}{==b==}`)
    == [note(:on_passage, 0, 1, " "), note(:on_passage, 1, 2)]
}

test "each further comment in a row is a mark on the same passage" {
  expect notes_in(`{--a--}{>><<}{>>x<<}{>>y<<} {>>z<<}{>>w<<}`) == [
    note(:change(""), 0, 1, "x"),
    note(:on_passage, 0, 1, "y"),
    note(:loose, 2, 2, "z"),
    note(:loose, 2, 2, "w"),
  ]
}

test "a reply goes to the latest mark in its row" {
  notes = notes_in(`{==a==}{>>↳ A: 1<<}{>>x<<}{>>↳ B: 2<<}{>><<}{>>↳ C: 3<<}{++b++}{>>↳ D: 4<<}`)
  expect notes.map(each => each.comment) == ["", "x", ""]
  expect notes.map(each => each.thread.nested().map(reply => reply.text).join(""))
    == ["1", "23", "4"]
}

test "a reply can't answer another row, or another mark's reply" {
  before = each("", `{>><<}`, `{==a==} `, `{>>a<<}` + "\n")
  expect notes_in(before + `{>>↳ A: 1<<}`) fails Fault {
    message: "a reply has no mark right before it to answer",
    ..,
  }

  expect notes_in(`{>>a<<}{>>↳ A: 1<<}{>>b<<}{>>↳↳ B: 2<<}`) fails Fault { at: 31, .. }
}

test "a comment that's numbered like ours is refused, and no other" {
  expect notes_in(`a{>>#12 Ana<<}`) fails Fault {
    at: 4,
    message: "the file looks already merged, as a comment begins with «#12 »",
  }

  comment = each("#1", "# 1", "#1: a", "#1a b", " #1 a", "#uno a", "1 a")
  expect notes_in("\{>>{comment}<<}") == [note(:loose, 0, 0, comment)]
}

// Returns the marks, or else why the row is refused.
fn outcome(marked: Str) -> (List<Note>, Text) {
  (notes_in(marked), "") catch e { ([], e.message) }
}

test "a reply is read or refused the same, however its tag is padded" {
  before = each("", `{==a==}`, `{==a==} `, `{++a++}{>>c<<}`, `{>>c<<}{>>↳ A: 1<<}`)
  reply = each("↳ B: 2 ", "↳↳B:2", "↳ ↳ B: 2", "↳ B", "↳ : 2", "↳")
  padding = each(" ", "\t", " \t  ")
  expect outcome("{before}\{>>{padding}{reply}<<}") == outcome("{before}\{>>{reply}<<}")
}
