import ./source { Mistake }
import ./story_file

fn two_scenes() -> Story {
  story_file.parse("scene a: A\nline go: Go\nscene b: B\nline go: Go")
}

test "a choice names its scene and its line" {
  expect parse("# From Priya\nb.go\n\n a.go \r\n", two_scenes()) == [LineId(1), LineId(0)]
  expect parse("", two_scenes()).is_empty()
}

test "a comment that ends in a carriage return doesn't swallow the choices" {
  expect parse("# From Priya\rb.go\ra.go\r", two_scenes()) == [LineId(1), LineId(0)]
}

test "a name that isn't in the story is refused, and not guessed at" {
  expect parse("a.go\na.og", two_scenes()) fails Mistake {
    row_number: 2,
    message: "the story has no line `a.og`",
  }

  expect parse("go", two_scenes()) fails Mistake {
    row_number: 1,
    message: "expected SCENE.LINE, but found `go`",
  }
}
