// Reads a story's file, whose format README.md describes.
import ./condition { Test }
import ./expressions { Use }
import ./faults { Fault }
import ./source { Mistake, Row }
import ./story {
  Effect, Line, LineId, Scene, SceneId, Story, has_unique_names, keeps_count, lists_its_lines,
}
import ./variables { Kind, Variable }

// Each row begins with one of these.
table Keyword | word: Str {
  score       | "score"
  flag        | "flag"
  scene       | "scene"
  line        | "line"
  prose       | ">"
  effect      | "set"
  condition   | "if"
  once        | "once"
  destination | "go"
}

// A row, and what follows its keyword.
type Statement { row: read Row, keyword: Keyword, rest: Str }

// What a row belongs to: the nearest scene or line above it.
type Owner = nothing | scene(SceneId) | line(LineId)

type Reader {
  story: Story = Story {},
  scene_ids: Map<Text, SceneId> = Map(),
  owner: Owner = :nothing,
  // This includes a line whose `go` names no scene, since a second `go` is still a mistake.
  lines_with_go: Set<LineId> = Set(),
}

// The name of the variable that says whether a line has been heard.
fn heard_name(line_name: Str) -> Text { "heard({line_name})" }

// Whether no two lines have the same name, and the variables would refuse a later one that did.
spec fn guards_its_names(story: Story) -> Bool {
  has_unique_names(story)
    and every line in story.lines { story.variables.find(heard_name(line.name)) is not none }
}

// All the names are declared first, so that a row can use one from further down. So mistakes aren't
// found in the order of their rows, and every row is read before one is reported.
pub fn parse(file: [u8]) -> Story {
  claim if succeeds {
    keeps_count(result) and lists_its_lines(result) and has_unique_names(result)
  }

  rows = source.rows(file)
  var reader = Reader {}, details = List<(Owner, Statement)>(), found = List<Fault>()
  for row in rows {
    invariant if found.is_empty() { keeps_count(reader.story) and lists_its_lines(reader.story) }
    invariant if found.is_empty() { guards_its_names(reader.story) }

    {
      statement = to_statement(row)
      match statement.keyword {
        :score => reader.declare_variable(statement, :score)
        :flag => reader.declare_variable(statement, :flag)
        :scene => reader.begin_scene(statement)
        :line => reader.begin_line(statement)
        :prose | :effect | :condition | :once | :destination => {
          details.push((reader.owner, statement))
        }
      }
    } catch mistake {
      found.push(Fault { row, mistake })
    }
  }

  for (owner, statement) in details {
    invariant if found.is_empty() { keeps_count(reader.story) and lists_its_lines(reader.story) }

    reader.add_detail(owner, statement) catch mistake {
      undeclared = reader.undeclared_names(statement)
      found.push(Fault { row: statement.row, mistake, undeclared })
    }
  }

  if faults.first_mistake(found) is some(mistake) { fail mistake }

  // This comes last, since a faulty row may have been meant as a scene.
  if reader.story.scenes.is_empty() {
    fail Mistake { row_number: 1, message: "the story has no scenes" }
  }

  take reader.story
}

fn to_statement(row: Row) -> Statement {
  word = if row.text.starts_with(">") {
    ">"
  } else {
    row.text.words().first() else panic("a row isn't blank")
  }

  keyword = Keyword.all.first_where(candidate => candidate.word == word)
    else fail row.mistake("a row can't begin with `{word}`. If it's prose, put `>` before it")
  Statement { row, keyword, rest: row.text[word.size..].trim() }
}

// Splits what follows the keyword at a colon, as in `scene landing: The Landing`.
fn Statement.name_and_text(self) -> (Str, Str) {
  @row.check_encoding()
  (before, after) = @rest.cut(':')
  name = before.trim()
  text = (after else "").trim()
  if not source.is_name(name) or text.is_empty() {
    fail @row.mistake("expected `{@keyword.word} NAME: TEXT`")
  }

  (name, text)
}

fn Reader.declare_variable(edit self, statement: Statement, kind: Kind) {
  claim if succeeds and keeps_count(old @story) { keeps_count(@story) }
  claim if succeeds and lists_its_lines(old @story) { lists_its_lines(@story) }
  claim if succeeds and guards_its_names(old @story) { guards_its_names(@story) }

  statement.row.check_encoding()
  (before, value) = statement.rest.cut('=')
  name = before.trim()
  if not source.is_name(name) or expressions.reserved_words.has(name) {
    fail statement.row.mistake("`{name}` can't be the name of a {kind.name}")
  }

  initial = if value is some(text) { expressions.parse_value(statement.row, text, kind) } else { 0 }
  if @story.variables.add(Variable { name, kind, initial }) is none {
    fail statement.row.mistake("there's already a score or a flag `{name}`")
  }
}

// A faulty `scene` or `line` row declares no name, but a stand-in keeps the rows below it from
// being taken for part of the one above. The story will be refused, so a stand-in's fields are
// dummies.
fn Reader.begin_scene(edit self, statement: Statement) {
  @owner = :scene(SceneId(@story.scenes.size))
  @declare_scene(statement) catch mistake {
    name = faults.intended_name(statement.row)
    @story.scenes.push(Scene { name, title: "", visits: 0, effects: [] })
    fail mistake
  }
}

fn Reader.begin_line(edit self, statement: Statement) {
  if @story.scenes.is_empty() { fail statement.row.mistake("this has to be inside a scene") }
  scene = SceneId(@story.scenes.size - 1)
  @owner = :line(LineId(@story.lines.size))
  @declare_line(scene, statement) catch mistake {
    @story.lines.push(Line { name: "", scene, text: "", heard: 0, effects: [] })
    fail mistake
  }
}

fn Reader.declare_scene(edit self, statement: Statement) {
  claim if succeeds and keeps_count(old @story) { keeps_count(@story) }
  claim if succeeds and lists_its_lines(old @story) { lists_its_lines(@story) }
  claim if succeeds and guards_its_names(old @story) { guards_its_names(@story) }

  (name, title) = statement.name_and_text()
  visits = @story.variables.add(Variable { name: "visits({name})", kind: :visits })
    else fail statement.row.mistake("there's already a scene `{name}`")
  @scene_ids[name] = SceneId(@story.scenes.size)
  count_visit = Effect { variable: visits, operation: :add(1) }
  @story.scenes.push(Scene { name, title, visits, effects: [count_visit] })
}

fn Reader.declare_line(edit self, scene: SceneId, statement: Statement) {
  claim if succeeds and keeps_count(old @story) { keeps_count(@story) }
  claim if succeeds and lists_its_lines(old @story) { lists_its_lines(@story) }
  claim if succeeds and guards_its_names(old @story) { guards_its_names(@story) }

  (short_name, text) = statement.name_and_text()
  name = "{@story.scenes[scene].name}.{short_name}"
  heard = @story.variables.add(Variable { name: heard_name(name), kind: :heard })
    else fail statement.row.mistake("there's already a line `{name}`")
  @story.scenes[scene].lines.push(LineId(@story.lines.size))
  mark_heard = Effect { variable: heard, operation: :set(1) }
  @story.lines.push(Line { name, scene, text, heard, effects: [mark_heard] })
}

fn Reader.add_detail(edit self, owner: Owner, statement: Statement) {
  match owner {
    :nothing => fail statement.row.mistake("this has to be inside a scene")
    :scene(id) => @add_to_scene(id, statement)
    :line(id) => @add_to_line(id, statement)
  }

  // This comes last, so that a `go` that isn't UTF-8 counts as its line's, as any faulty one does.
  statement.row.check_encoding()
}

fn Reader.add_to_scene(edit self, id: SceneId, statement: Statement) {
  claim if succeeds and keeps_count(old @story) { keeps_count(@story) }
  claim if succeeds and lists_its_lines(old @story) { lists_its_lines(@story) }
  claim if succeeds and guards_its_names(old @story) { guards_its_names(@story) }

  Statement { row, keyword, rest } = statement
  edit scene = @story.scenes[id]
  match keyword {
    :prose => scene.prose.push(rest)
    :effect => scene.effects.push(expressions.parse_effect(row, rest, @story.variables))
    else => fail row.mistake("`{keyword.word}` has to be under a `line`")
  }
}

fn Reader.add_to_line(edit self, id: LineId, statement: Statement) {
  claim if succeeds and keeps_count(old @story) { keeps_count(@story) }
  claim if succeeds and lists_its_lines(old @story) { lists_its_lines(@story) }
  claim if succeeds and guards_its_names(old @story) { guards_its_names(@story) }
  claim if succeeds {
    @story.lines[id].is_once == ((old @story).lines[id].is_once or statement.keyword is :once)
  }

  Statement { row, keyword, rest } = statement
  edit line = @story.lines[id]
  match keyword {
    :prose => line.reply.push(rest)
    :effect => line.effects.push(expressions.parse_effect(row, rest, @story.variables))
    :condition => {
      line.condition.add(expressions.parse_condition(row, rest, @story.variables))
      line.condition_rows.push(row.text)
    }
    :once => {
      if not rest.is_empty() { fail row.mistake("didn't expect `{rest}`") }
      line.condition.add(:negated(:test(Test.of_flag(line.heard, heard_name(line.name)))))
      line.condition_rows.push(row.text)
      line.is_once = true
    }
    :destination => {
      if @lines_with_go.has(id) { fail row.mistake("this line already has a `go`") }
      @lines_with_go.add(id)
      line.next = @scene_ids.get(rest) else fail row.mistake("the story has no scene `{rest}`")
    }
    :score | :flag | :scene | :line => panic("a declaration has no owner")
  }
}

fn Reader.undeclared_names(self, statement: Statement) -> List<Text> {
  used: List<Use> = match statement.keyword {
    :condition => expressions.uses_in_condition(statement.rest)
    :effect => expressions.uses_in_effect(statement.rest)
    :destination => [:scene(statement.rest)]
    :score | :flag | :scene | :line | :prose | :once => []
  }

  used.filter_map(use => match use {
    :variable(name) if @story.variables.find(name) is none => name
    :scene(name) if not @scene_ids.has(name) => name
    :line(scene, name) if @story.variables.find(heard_name("{scene}.{name}")) is none => name
    else => none
  })
}
