// Reads a story's file, whose format README.md describes.
import ./source { Mistake, Row }
import ./story { Scene, SceneId, Story }

// Each row begins with one of these. A row of prose begins with `>`.
type Keyword = scene | prose

// A row, and what follows its keyword.
type Statement { row: Row, keyword: Keyword, rest: Str }

type Reader { story: Story = Story {}, scene_ids: Map<Text, SceneId> = Map() }

pub fn parse(file: Str) -> Story {
  var reader = Reader {}
  for row in source.rows(file) { reader.add(to_statement(row)) }
  if reader.story.scenes.is_empty() {
    fail Mistake { row_number: 1, message: "the story has no scenes" }
  }

  take reader.story
}

fn to_statement(row: Row) -> Statement {
  if row.text.strip_prefix(">") is some(rest) {
    return Statement { row, keyword: :prose, rest: rest.trim() }
  }

  word = row.text.words().first() else panic("a row isn't blank")
  if Keyword.from_name(word) is some(keyword) and keyword is not :prose {
    return Statement { row, keyword, rest: row.text[word.size..].trim() }
  }

  fail row.mistake("a row can't begin with `{word}`. If it's prose, put `>` before it")
}

// Splits what follows the keyword at a colon, as in `scene landing: The Landing`.
fn Statement.name_and_text(self) -> (Str, Str) {
  (before, after) = @rest.cut(':')
  name = before.trim()
  text = (after else "").trim()
  if not source.is_name(name) or text.is_empty() {
    fail @row.mistake("expected `{@keyword.name} NAME: TEXT`")
  }

  (name, text)
}

fn Reader.add(edit self, statement: Statement) {
  match statement.keyword {
    :scene => @declare_scene(statement)
    :prose => {
      if @story.scenes.is_empty() { fail statement.row.mistake("this has to be inside a scene") }
      @story.scenes[@story.scenes.size - 1].prose.push(statement.rest)
    }
  }
}

fn Reader.declare_scene(edit self, statement: Statement) {
  (name, title) = statement.name_and_text()
  if @scene_ids.has(name) {
    fail statement.row.mistake("there's already a scene `{name}`")
  }

  @scene_ids[name] = SceneId(@story.scenes.size)
  @story.scenes.push(Scene { name, title })
}
