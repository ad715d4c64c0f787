import ./helpers { comment, suggestion }
import ./marks { Mark }

fn written(marks: [Mark]) -> Text {
  story = Story("el gato negro")
  write(story, merge.merge(story, marks))
}

fn with_thread(mark: Mark) -> Mark {
  answer = Reply { writer: "Ana", text: "Porque sí" }
  Mark { ..mark, replies: [Reply { writer: "Eva", text: "¿Por qué?", replies: [answer] }] }
}

const thread = `{>>↳ Eva: ¿Por qué?<<}{>>↳↳ Ana: Porque sí<<}`

expect written([]) == "el gato negro"

test "a divided comment has its thread once, and is named on its other pieces" {
  expect written([with_thread(comment("Ana", 0, 7, "No")), comment("Luis", 3, 13)])
    == `{==el ==}{>>#1 Ana: No<<}`
      + thread
      + `{==gato==}{>>#2 Luis<<}{>>continues #1 Ana<<}{== negro==}{>>continues #2 Luis<<}`
}

test "a joined change keeps each reader's note and replies" {
  ana = with_thread(Mark { ..suggestion("Ana", 3, 7, "perro"), comment: "Mejor" })
  expect written([suggestion("Luis", 3, 7, "perro"), comment("Abel", 3, 7, "Ojo"), ana])
    == `el {~~gato~>perro~~}{>>#2 Ana suggests this: Mejor<<}`
      + thread
      + `{>>#3 Luis suggests this<<}{>>#1 Abel: Ojo<<} negro`
}

test "competing rewrites are each quoted, with their replies" {
  expect written([with_thread(suggestion("Ana", 3, 7, "perro")), suggestion("Luis", 3, 7, "")])
    == `el {==gato==}{>>#1 Ana suggests «gato» → «perro» (conflict 1)<<}`
      + thread
      + `{>>#2 Luis suggests deleting «gato» (conflict 1)<<} negro`
  expect written([suggestion("Ana", 13, 13, "."), suggestion("Luis", 13, 13, "!")])
    == `el gato negro{>>#1 Ana suggests inserting «.» (conflict 1)<<}`
      + `{>>#2 Luis suggests inserting «!» (conflict 1)<<}`
}

test "a highlight is divided around a change" {
  expect written([comment("Ana", 0, 13, "Lindo"), suggestion("Luis", 7, 7, ",")])
    == `{==el gato==}{>>#1 Ana: Lindo<<}{++,++}{>>#2 Luis suggests this<<}`
      + `{== negro==}{>>continues #1 Ana<<}`
}

test "a comment with no passage says what it's on" {
  general = Mark { ..comment("Eva", 13, 13, "Corto"), kind: :general_comment }
  expect written([general, comment("Ana", 2, 2, "Pausa")])
    == `el{>>#1 Ana, at this point: Pausa<<} gato negro{>>#2 Eva, on the whole story: Corto<<}`
}

test "a suggestion that changes nothing says so" {
  expect written([suggestion("Ana", 0, 2, "el"), suggestion("Eva", 2, 2, "")])
    == `{==el==}{>>#1 Ana suggests no change<<}{>>#2 Eva suggests no change, at this point<<} gato negro`
}

test "each conflict has a number of its own" {
  expect written([
    suggestion("Ana", 0, 2, "un"),
    suggestion("Eva", 0, 2, "mi"),
    suggestion("Ana", 8, 13, "gris"),
    suggestion("Eva", 8, 13, ""),
  ])
    == `{==el==}{>>#1 Ana suggests «el» → «un» (conflict 1)<<}{>>#2 Eva suggests «el» → «mi» (conflict 1)<<}`
      + ` gato {==negro==}{>>#3 Ana suggests «negro» → «gris» (conflict 2)<<}`
      + `{>>#4 Eva suggests deleting «negro» (conflict 2)<<}`
}

test "a comment keeps its line breaks, and a highlight may cross a paragraph" {
  story = Story("uno\n\ndos")
  expect write(story, merge.merge(story, [comment("Ana", 1, 6, "Sí.\n\nNo.")]))
    == "u\{==no\n\nd==}\{>>#1 Ana: Sí.\n\nNo.<<}os"
}
