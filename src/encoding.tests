// What the program says of a file that isn't UTF-8.
import ./main { run_program, save_rows }
import /test/examples { ferryman }

with main

test "a row that isn't UTF-8 is a faulty row like any other" {
  (rows, message) = each(
    ("scene a: A / > Mist. / > It<92>s cold.", "3: it isn't UTF-8 text"),
    ("score trust = high / scene a: A / > It<92>s cold.", "1: expected a whole number"),
    ("scene a: A / line x: X / go boat / scene boat: Mara<92>s Boat", "4: it isn't UTF-8 text"),
  )

  save_rows("a.story", rows)
  expect run_program() == 1 and Log.lines == ["whylocked: a.story:{message}"]
}

test "a comment in the list that isn't UTF-8 is reported with its row" {
  save_rows("a.story", ferryman)
  save_rows("a.choices", "landing.greet / # he<92>s rude")
  expect run_program() == 1 and Log.lines == ["whylocked: a.choices:2: it isn't UTF-8 text"]
}

// A Windows quote, a Latin-1 letter, a character that's cut short, an overlong one and a surrogate.
const bad_bytes: List<List<u8>> = [[0x92], [0xe9], [0xe2, 0x80], [0xc0, 0xaf], [0xed, 0xa0, 0x80]]

// Each name is declared above its uses, so no row can be passed over for one below.
const sound_story = """
  # A note.
  score trust = 1
  flag lied

  scene dock: The Dock
    > Mist.
    line wait: Wait.
      once
      if trust > 0 and not lied
      set trust += 1
      > He nods.
      go dock
  """

test "wherever a sound file isn't UTF-8, it's refused at the first such row" (
  is_story: Bool,
  first: (u8, u8, u8),
  others: List<(u8, u8, u8)>,
) {
  run_as_written()  // A failing disk would rightly be reported instead.
  save_rows("a.story", sound_story)
  save_rows("a.choices", "# From Priya / dock.wait /  / dock.wait")
  name = if is_story { "a.story" } else { "a.choices" }

  var rows = Fs.files[name].lines().map(row => copy row)
  for (row, column, kind) in [first] + others.first_items(3) {
    edit bytes = rows[row % rows.size]
    if bytes.utf8() is none { continue }  // More bytes could complete a character.
    at = column % (bytes.size + 1)
    bytes = concat([bytes[..at], bad_bytes[kind % bad_bytes.size], bytes[at..]])
  }

  top = rows.find_where(row => row.utf8() is none) else panic("a row was damaged")
  Fs.files[name] = rows.join("\n".bytes)
  expect run_program() == 1 and Log.lines == ["whylocked: {name}:{top + 1}: it isn't UTF-8 text"]
}
