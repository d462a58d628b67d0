// The state of the interface, and what the user can do to it.
import ./condition { VariableId }
import ./explanation { Clue }
import ./playthrough { is_available }
import ./story { Line, LineId, Scene, Story }
import ./timeline { Timeline }

// The choices as they were before a change, and where that change was made.
type Version { choices: Frozen<List<LineId>>, position: Size }

pub type App {
  pub readonly timeline: Timeline,
  // The variables that are listed beside the scene.
  pub readonly watched: Frozen<List<VariableId>>,
  // A position among the current scene's lines.
  pub readonly selected: Size = 0,
  // The selected line's explanation. It's kept, since finding it reads the whole playthrough.
  pub readonly clues: Frozen<List<Clue>> = Frozen.of([]),
  pub readonly selected_clue: Size = 0,
  pub readonly has_full_history: Bool = false,
  earlier_versions: List<Version> = [],
}

pub fn App.new(take timeline: Timeline) -> App {
  var app = App { watched: Frozen.of(watched_variables(timeline.story.value)), timeline }
  app.select_next_choice()
  app
}

// Scores, flags, visit counts, and then the lines that may be heard only once.
fn watched_variables(story: Story) -> List<VariableId> {
  var watched = List<VariableId>()
  for id, variable in story.variables.all {
    if variable.kind.is_declared { watched.push(id) }
  }

  watched
    + story.scenes.map(scene => scene.visits)
    + story.lines.filter_map(line => if line.is_once { line.heard } else { none })
}

pub fn App.story(self) -> read Story { @timeline.story.value }
pub fn App.scene(self) -> read Scene { @timeline.story.scenes[@timeline.now.scene] }
pub fn App.line(self, id: LineId) -> read Line { @timeline.story.lines[id] }

pub spec fn App.can_choose(self, id: LineId) -> Bool {
  is_available(@timeline.story.value, @timeline.now.value.situation(), id)
}

pub fn App.is_offered(self, id: LineId) -> Bool {
  claim result == @can_choose(id)

  @timeline.now.value.is_offered(@story(), id)
}

// This is none in a scene that has no lines.
pub fn App.selected_line(self) -> LineId? { try @scene().lines.get(@selected) }

pub fn App.select(edit self, row: Size) {
  if row == @selected { return }
  @selected = row
  @explain()
}

pub fn App.select_clue(edit self, row: Size) { @selected_clue = row }

// Selects a choice that closed the line, or else any that set a failing value.
pub fn App.select_likeliest_clue(edit self) {
  clues = @clues.value
  closing = clues.find_where(clue => clue.kind is :closing and clue.position is not none)
  @selected_clue = closing else clues.find_where(clue => clue.position is not none) else 0
}

// The position of the choice behind the selected clue, if there is one.
pub fn App.clue_position(self) -> Size? { @clues.value.get(@selected_clue)?.position }

pub fn App.toggle_full_history(edit self) {
  @has_full_history = not @has_full_history
  @explain()
}

// Goes as far toward this position as the choices can be played.
pub fn App.go_to(edit self, position: Size) {
  reachable = min(position, @timeline.playable)
  if reachable == @timeline.position() { return }
  @timeline.seek(reachable)
  @select_next_choice()
}

pub fn App.step_forward(edit self) { @go_to(@timeline.position() + 1) }

pub fn App.step_back(edit self) {
  if @timeline.position() > 0 { @go_to(@timeline.position() - 1) }
}

// Choosing the line that the list already has just takes that step.
pub fn App.choose(edit self, id: LineId) {
  proved require @can_choose(id)

  if id == @timeline.next_choice() { return @step_forward() }
  @remember_version()
  @timeline.replace_next(id)
  @select_next_choice()
}

pub fn App.insert(edit self, id: LineId) {
  proved require @can_choose(id)

  @remember_version()
  @timeline.insert(id)
  @select_next_choice()
}

pub fn App.remove_next(edit self) {
  @remember_version()
  @timeline.remove_next()
  @select_next_choice()
}

pub fn App.change_count(self) -> Size { @earlier_versions.size }

pub fn App.undo(edit self) {
  version = @earlier_versions.pop() else return
  @timeline.replay_with(version.choices.value)
  @timeline.seek(version.position)
  @select_next_choice()
}

fn App.remember_version(edit self) {
  @earlier_versions.push(Version { choices: @timeline.choices, position: @timeline.position() })
}

fn App.select_next_choice(edit self) {
  next = @timeline.next_choice()
  @selected = @scene().lines.find_where(id => id == next) else 0
  @explain()
}

fn App.explain(edit self) {
  clues = if @selected_line() is some(id) {
    explanation.explain(@story(), @timeline.now.ledger, @line(id), @has_full_history)
  } else {
    []
  }

  @clues = Frozen.of(clues)
  @selected_clue = 0
}
