// Reads a story's file, whose format README.md describes.
import ./expressions
import ./source { Mistake, Row }
import ./story { Effect, Line, LineId, Scene, SceneId, Story }
import ./variables { Kind, Variable }

// Each row begins with one of these.
table Keyword | word: Str {
  score       | "score"
  flag        | "flag"
  scene       | "scene"
  line        | "line"
  prose       | ">"
  effect      | "set"
  condition   | "if"
  once        | "once"
  destination | "go"
}

// A row, and what follows its keyword.
type Statement { row: Row, keyword: Keyword, rest: Str }

// What a row belongs to: the nearest scene or line above it.
type Owner = nothing | scene(SceneId) | line(LineId)

type Reader { story: Story = Story {}, scene_ids: Map<Text, SceneId> = Map() }

// All the names are declared first, so that a row can use one from further down.
pub fn parse(file: Str) -> Story {
  statements = source.rows(file).map(to_statement)
  var reader = Reader {}, owner = Owner.nothing, details = List<(Owner, Statement)>()
  for statement in statements {
    match statement.keyword {
      :score => reader.declare_variable(statement, :score)
      :flag => reader.declare_variable(statement, :flag)
      :scene => owner = :scene(reader.declare_scene(statement))
      :line => owner = :line(reader.declare_line(statement))
      :prose | :effect | :condition | :once | :destination => details.push((owner, statement))
    }
  }

  for (belongs_to, statement) in details {
    match belongs_to {
      :nothing => fail statement.row.mistake("this has to be inside a scene")
      :scene(id) => reader.add_to_scene(id, statement)
      :line(id) => reader.add_to_line(id, statement)
    }
  }

  if reader.story.scenes.is_empty() {
    fail Mistake { row_number: 1, message: "the story has no scenes" }
  }

  take reader.story
}

fn to_statement(row: Row) -> Statement {
  word = if row.text.starts_with(">") {
    ">"
  } else {
    row.text.words().first() else panic("a row isn't blank")
  }

  keyword = Keyword.all.first_where(candidate => candidate.word == word)
    else fail row.mistake("a row can't begin with `{word}`. If it's prose, put `>` before it")
  Statement { row, keyword, rest: row.text[word.size..].trim() }
}

// Splits what follows the keyword at a colon, as in `scene landing: The Landing`.
fn Statement.name_and_text(self) -> (Str, Str) {
  (before, after) = @rest.cut(':')
  name = before.trim()
  text = (after else "").trim()
  if not source.is_name(name) or text.is_empty() {
    fail @row.mistake("expected `{@keyword.word} NAME: TEXT`")
  }

  (name, text)
}

fn Reader.declare_variable(edit self, statement: Statement, kind: Kind) {
  (before, value) = statement.rest.cut('=')
  name = before.trim()
  if not source.is_name(name) or expressions.reserved_words.has(name) {
    fail statement.row.mistake("`{name}` can't be the name of a {kind.name}")
  }

  initial = if value is some(text) { expressions.parse_value(statement.row, text, kind) } else { 0 }
  if @story.variables.add(Variable { name, kind, initial }) is none {
    fail statement.row.mistake("there's already a score or a flag `{name}`")
  }
}

fn Reader.declare_scene(edit self, statement: Statement) -> SceneId {
  (name, title) = statement.name_and_text()
  visits = @story.variables.add(Variable { name: "visits({name})", kind: :visits })
    else fail statement.row.mistake("there's already a scene `{name}`")
  id = SceneId(@story.scenes.size)
  @scene_ids[name] = id
  count_visit = Effect { variable: visits, operation: :add(1) }
  @story.scenes.push(Scene { name, title, visits, effects: [count_visit] })
  id
}

fn Reader.declare_line(edit self, statement: Statement) -> LineId {
  if @story.scenes.is_empty() { fail statement.row.mistake("this has to be inside a scene") }
  scene = SceneId(@story.scenes.size - 1)
  (short_name, text) = statement.name_and_text()
  name = "{@story.scenes[scene].name}.{short_name}"
  heard = @story.variables.add(Variable { name: "heard({name})", kind: :heard })
    else fail statement.row.mistake("there's already a line `{name}`")
  id = LineId(@story.lines.size)
  @story.scenes[scene].lines.push(id)
  mark_heard = Effect { variable: heard, operation: :set(1) }
  @story.lines.push(Line { name, scene, text, heard, effects: [mark_heard] })
  id
}

fn Reader.add_to_scene(edit self, id: SceneId, statement: Statement) {
  Statement { row, keyword, rest } = statement
  edit scene = @story.scenes[id]
  match keyword {
    :prose => scene.prose.push(rest)
    :effect => scene.effects.push(expressions.parse_effect(row, rest, @story.variables))
    else => fail row.mistake("`{keyword.word}` has to be under a `line`")
  }
}

fn Reader.add_to_line(edit self, id: LineId, statement: Statement) {
  Statement { row, keyword, rest } = statement
  edit line = @story.lines[id]
  match keyword {
    :prose => line.reply.push(rest)
    :effect => line.effects.push(expressions.parse_effect(row, rest, @story.variables))
    :condition => {
      line.condition.add(expressions.parse_condition(row, rest, @story.variables))
      line.condition_rows.push(row.text)
    }
    :once => {
      if not rest.is_empty() { fail row.mistake("didn't expect `{rest}`") }
      unheard = "not heard({line.name})"
      line.condition.add(expressions.parse_condition(row, unheard, @story.variables))
      line.condition_rows.push(row.text)
      line.is_once = true
    }
    :destination => {
      if line.next is not none { fail row.mistake("this line already has a `go`") }
      line.next = @scene_ids.get(rest) else fail row.mistake("the story has no scene `{rest}`")
    }
    :score | :flag | :scene | :line => panic("a declaration has no owner")
  }
}
