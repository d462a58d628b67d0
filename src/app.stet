// The state of the interface, and what the user can do to it.
import ./condition { VariableId }
import ./explanation { Clue }
import ./playthrough { can_be_played, is_available }
import ./search { Findings }
import ./story { Line, LineId, Scene, Story }
import ./timeline { Timeline }
import ./way { Way }

// The choices as they were before a change, and where that change was made. If it was made to open
// a locked line, `row` is that line's.
type Version { choices: Frozen<List<LineId>>, position: Size, row: Size? }

pub data Selection {
  // A position in the list of choices.
  choice_row: Size = 0,
  // A position among the current scene's lines.
  row: Size = 0,
  // That line's explanation. It's kept, since finding it reads the whole playthrough.
  clues: Frozen<List<Clue>> = Frozen.of([]),
  clue_row: Size = 0,
  has_full_history: Bool = false,
  // What would open that line, while the page that shows it covers the panels.
  findings: Frozen<Findings>? = none,
  way_row: Size = 0,
}

pub type App {
  pub readonly timeline: Timeline,
  // The variables that are listed beside the scene.
  pub readonly watched: Frozen<List<VariableId>>,
  pub readonly selection: Selection,
  // Whether the panels are covered by the page that shows the selection in full.
  pub readonly is_reading: Bool = false,
  earlier_versions: List<Version> = [],
}
  // The explanation that's kept is never out of date.
  claim @selection.clues.value == clues_for(@timeline, @selection.row, @selection.has_full_history)

  // The ways that are shown are for the selected line, the choices and the place as they are now.
  claim if @selection.findings is some(findings) {
    line_at(@timeline, @selection.row) is some(id)
      and not @can_choose(id)
      and findings.value.are_true(@timeline.story.value, @timeline.now.made, id)
  }

  // The selected choice is the next one, unless the user is reading past where the replay stops.
  claim @selection.choice_row == @timeline.position()
    or @timeline.position() == @timeline.playable < @selection.choice_row

  // Undo can always get back to where a change was made.
  claim every version in @earlier_versions {
    version.position <= version.choices.value.size
      and can_be_played(@timeline.story.value, version.choices.value[..version.position])
  }

  // Nothing changes the story, and the choices change only in ways that can be undone, or by undo.
  claim every method {
    identical(@timeline.story, old @timeline.story)
      and (@has_same_choices(old self)
        or @is_one_change_after(old self)
        or (old self).is_one_change_after(self))
  }

pub spec fn App.has_same_choices(self, other: App) -> Bool {
  @timeline.choices.value == other.timeline.choices.value
    and @earlier_versions == other.earlier_versions
}

// Whether the versions to go back to are those of `earlier`, and then its own choices and position.
pub spec fn App.is_one_change_after(self, earlier: App) -> Bool {
  @earlier_versions.last() is some(version)
    and version.choices.value == earlier.timeline.choices.value
    and version.position == earlier.timeline.position()
    and @earlier_versions[..@earlier_versions.size - 1] == earlier.earlier_versions
}

pub fn App.new(take timeline: Timeline) -> App {
  claim identical(result.timeline, timeline) and result.change_count() == 0

  var selection = Selection {}
  selection.move_to_next_choice(timeline)
  App { watched: Frozen.of(watched_variables(timeline.story.value)), timeline, selection }
}

// Scores, flags, visit counts, and then the lines that may be heard only once.
fn watched_variables(story: Story) -> List<VariableId> {
  var watched = List<VariableId>()
  for id, variable in story.variables.all {
    if variable.kind.is_declared { watched.push(id) }
  }

  watched
    + story.scenes.map(scene => scene.visits)
    + story.lines.filter_map(line => if line.is_once { line.heard } else { none })
}

pub fn App.story(self) -> read Story { @timeline.story.value }
pub fn App.scene(self) -> read Scene { @timeline.story.scenes[@timeline.now.scene] }
pub fn App.line(self, id: LineId) -> read Line { @timeline.story.lines[id] }

pub spec fn App.can_choose(self, id: LineId) -> Bool {
  is_available(@timeline.story.value, @timeline.now.value.situation(), id)
}

pub fn App.is_offered(self, id: LineId) -> Bool {
  claim result == @can_choose(id)

  @timeline.now.value.is_offered(@story(), id)
}

pub spec fn line_at(timeline: Timeline, row: Int) -> LineId? {
  try (try timeline.story.scenes.get(Int(timeline.now.scene))).lines.get(row)
}

// This is none in a scene that has no lines.
pub fn App.selected_line(self) -> LineId? {
  claim result == line_at(@timeline, @selection.row)

  try @scene().lines.get(@selection.row)
}

pub fn App.is_line_locked(self) -> Bool { @selected_line() is some(id) and not @is_offered(id) }

pub fn App.select(edit self, row: Size) {
  if row == @selection.row { return }
  @selection.row = row
  @selection.explain(@timeline)
}

pub fn App.select_clue(edit self, row: Size) { @selection.clue_row = row }

// Selects a choice that closed the line, or else any that set a failing value.
pub fn App.select_likeliest_clue(edit self) {
  clues = @selection.clues.value
  closing = clues.find_where(clue => clue.kind is :closing and clue.position is not none)
  @selection.clue_row = closing else clues.find_where(clue => clue.position is not none) else 0
}

// The position of the choice behind the selected clue, if there is one.
pub fn App.clue_position(self) -> Size? {
  @selection.clues.value.get(@selection.clue_row)?.position
}

pub fn App.toggle_full_history(edit self) {
  @selection.has_full_history = not @selection.has_full_history
  @selection.explain(@timeline)
}

pub fn App.toggle_reading(edit self) { @is_reading = not @is_reading }

// Goes as far toward this position as the choices can be played.
pub fn App.go_to(edit self, position: Size) {
  claim @timeline.position() == min(position, @timeline.playable) and @has_same_choices(old self)

  reachable = min(position, @timeline.playable)
  @selection.choice_row = reachable
  if reachable == @timeline.position() { return }
  @timeline.seek(reachable)
  @selection.move_to_next_choice(@timeline)
}

// Any choice can be selected, so that it can be read, but the story only follows as far as it can.
pub fn App.select_choice(edit self, row: Size) {
  if row == @selection.choice_row { return }
  @go_to(row)
  @selection.choice_row = row
}

pub fn App.is_next_choice_selected(self) -> Bool {
  @timeline.next_choice() is not none and @selection.choice_row == @timeline.position()
}

pub fn App.step_forward(edit self) { @go_to(@timeline.position() + 1) }

pub fn App.step_back(edit self) {
  if @timeline.position() > 0 { @go_to(@timeline.position() - 1) }
}

// Choosing the line that the list already has just takes that step.
pub fn App.choose(edit self, id: LineId) {
  proved require @can_choose(id)

  spec at = old @timeline.position()
  spec list = old @timeline.choices.value
  claim @timeline.choices.value
    == if at < list.size { list.with_item_at(at, id) } else { list + [id] }
  claim if list.get(at) == id {
    @has_same_choices(old self) and @timeline.position() == at + 1
  } else {
    @is_one_change_after(old self) and @timeline.position() == @timeline.playable
  }

  if id == @timeline.next_choice() { return @step_forward() }
  @remember_version()
  @timeline.replace_next(id)
  @selection.move_to_next_choice(@timeline)
}

pub fn App.insert(edit self, id: LineId) {
  proved require @can_choose(id)

  spec at = old @timeline.position()
  spec list = old @timeline.choices.value
  claim @timeline.choices.value == list[..at] + [id] + list[at..]
  claim @is_one_change_after(old self) and @timeline.position() == @timeline.playable

  @remember_version()
  @timeline.insert(id)
  @selection.move_to_next_choice(@timeline)
}

pub fn App.remove_next(edit self) {
  require @timeline.next_choice() is not none

  claim @timeline.choices.value == (old @timeline.choices.value).without(old @timeline.position())
  claim @is_one_change_after(old self) and @timeline.position() == @timeline.playable

  @remember_version()
  @timeline.remove_next()
  @selection.move_to_next_choice(@timeline)
}

// Whether nothing differs but the page of ways.
pub spec fn App.has_only_looked_since(self, earlier: App) -> Bool {
  identical(@timeline, earlier.timeline)
    and @earlier_versions == earlier.earlier_versions
    and identical(@selection, Selection {
      ..earlier.selection,
      findings: @selection.findings,
      way_row: @selection.way_row,
    })
}

pub fn App.show_ways(edit self, is_late: fn() -> Bool) {
  require @is_line_locked()

  claim @selection.findings is not none and @has_only_looked_since(old self)

  line = @scene().lines[@selection.row]
  @selection.findings = Frozen.of(search.find_ways(@timeline, line, is_late))
  @selection.way_row = 0
}

pub fn App.select_way(edit self, row: Size) {
  claim @has_only_looked_since(old self)

  @selection.way_row = row
}

pub fn App.hide_ways(edit self) {
  claim @selection.findings is none and @has_only_looked_since(old self)

  @selection.findings = none
}

pub fn App.selected_way(self) -> Way? {
  findings = try @selection.findings
  (try findings.ways.get(@selection.way_row)).way
}

// Does nothing unless a way is selected.
pub fn App.take_way(edit self) {
  // Only the choices that it names change, and the same line is selected, and is now offered.
  claim if (old self).selected_way() is some(way) {
    @timeline.choices.value == way.changed(old @timeline.choices.value)
      and @timeline.now.made == way.changed(old @timeline.now.made)
      and line_at(@timeline, @selection.row) is some(id)
      and id == line_at(old @timeline, old @selection.row)
      and @can_choose(id)
      and @is_one_change_after(old self)
      and @row_to_restore() == old @selection.row
  } else {
    identical(self, old self)
  }

  way = @selected_way() else return
  @remember_version(@selection.row)
  @timeline.apply(way)

  // The line is offered here, so this is its scene again, and its row still selects it.
  prove @timeline.now.scene == old @timeline.now.scene
  @selection.move_to_line(@timeline, @selection.row)
}

pub fn App.change_count(self) -> Size { @earlier_versions.size }

pub spec fn App.row_to_restore(self) -> Size? { @earlier_versions.last()?.row }

pub fn App.undo(edit self) {
  // The choices and the position are as they were just before the latest change that's left.
  claim if (old self).change_count() == 0 {
    identical(self, old self)
  } else {
    (old self).is_one_change_after(self)
  }

  claim if (old self).row_to_restore() is some(row) { @selection.row == row }

  version = @earlier_versions.pop() else return
  @timeline.replay_with(version.choices.value)
  @timeline.seek(version.position)
  @selection.move_to_line(@timeline, version.row else next_choice_row(@timeline))
}

fn App.remember_version(edit self, row: Size? = none) {
  position = @timeline.position()
  @earlier_versions.push(Version { choices: @timeline.choices, position, row })
}

fn next_choice_row(timeline: Timeline) -> Size {
  next = timeline.next_choice()
  timeline.story.scenes[timeline.now.scene].lines.find_where(id => id == next) else 0
}

fn Selection.move_to_next_choice(edit self, timeline: Timeline) {
  @move_to_line(timeline, next_choice_row(timeline))
}

fn Selection.move_to_line(edit self, timeline: Timeline, row: Size) {
  @choice_row = timeline.position()
  @row = row
  @explain(timeline)
}

fn Selection.explain(edit self, timeline: Timeline) {
  @clues = Frozen.of(clues_for(timeline, @row, @has_full_history))
  @clue_row = 0
  @findings = none
}

fn clues_for(timeline: Timeline, row: Size, has_full_history: Bool) -> List<Clue> {
  story = timeline.story.value
  id = story.scenes[timeline.now.scene].lines.get(row) else return []
  explanation.explain(story, timeline.now.ledger, story.lines[id], has_full_history)
}
