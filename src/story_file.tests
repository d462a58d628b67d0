// Returns the row and the message of the file's first mistake.
fn mistake_in(file: Str) -> Text {
  _ = parse(file) catch e { return "{e.row_number}: {e.message}" }
  "no mistake"
}

test "a scene has a name, a title and prose" {
  read = parse("scene dock: Act 1: The Dock\n  > Mist.\n  > # of boats: one\nscene sea: At Sea")
  expect read.scenes.map(scene => scene.name) == ["dock", "sea"]
  expect read.scenes[0].title == "Act 1: The Dock"
  expect read.scenes[0].prose == ["Mist.", "# of boats: one"]
}

test "a mistake in a scene is reported with its row" {
  expect mistake_in("# Nothing yet") == "1: the story has no scenes"
  expect mistake_in("> Mist.") == "1: this has to be inside a scene"
  expect mistake_in(each("scene a", "scene a:", "scene a b: C")) == "1: expected `scene NAME: TEXT`"
  expect mistake_in("scene a: A\n\nscene a: B") == "3: there's already a scene `a`"
  expect mistake_in("scene a: A\nMist lay.")
    == "2: a row can't begin with `Mist`. If it's prose, put `>` before it"
}
