// The state of the interface, and what the user can do to it.
import ./condition { VariableId }
import ./explanation { Clue }
import ./playthrough { is_available }
import ./renumbering { Renumbering }
import ./search { Findings }
import ./story { Line, LineId, Scene, Story, has_unique_names, keeps_count, lists_its_lines }
import ./timeline { Timeline }
import ./way { Way }

part proofs/app_comparisons

// The choices as they were before a change, and where that change was made. If it was made to open
// a locked line, `opened` is that line.
type Version { choices: Frozen<List<LineId>>, position: Size, opened: LineId? }

// A page covers the panels, so only one can be open. Each is about the selection: it shows that in
// full, or what would open the selected line.
pub type Page = reading | ways(Frozen<Findings>)

pub data Selection {
  // A position in the list of choices.
  choice_row: Size = 0,
  // A position among the current scene's lines.
  row: Size = 0,
  // That line's explanation. It's kept, since finding it reads the whole playthrough.
  clues: Frozen<List<Clue>> = Frozen.of([]),
  clue_row: Size = 0,
  has_full_history: Bool = false,
  // This closes whenever the explanation is made again, so that it's never out of date either.
  page: Page? = none,
  // A position among the ways, while they're shown.
  way_row: Size = 0,
}

// How a reload ended. A failure holds the reason.
pub type Notice = reloaded | not_reloaded(Text)

pub type App {
  pub readonly timeline: Timeline,
  // The variables that are listed beside the scene.
  pub readonly watched: Frozen<List<VariableId>>,
  pub readonly selection: Selection,
  // This lasts from a reload until the next key.
  pub readonly notice: Notice? = none,
  earlier_versions: List<Version> = [],
}
  // The list of variables and the explanation that are kept are never out of date.
  claim @watched.value == watched_variables(@timeline.story.value)
  claim @selection.clues.value == clues_for(@timeline, @selection.row, @selection.has_full_history)

  // The ways that are shown are for the selected line, the choices and the place as they are now.
  claim if @selection.page is some(:ways(findings)) {
    line_at(@timeline, @selection.row) is some(id)
      and not @can_choose(id)
      and findings.value.are_true(@timeline.story.value, @timeline.now.made, id)
  }

  // The selected choice is the next one, unless the user is reading past where the replay stops.
  claim @selection.choice_row == @timeline.position()
    or @timeline.position() == @timeline.playable < @selection.choice_row

  // Only a reload changes the story, and the choices change only in undoable ways, or by undo.
  claim every method except [reload] {
    @has_same_story(old self)
      and (@has_same_choices(old self) or @is_one_change_after(old self) or @is_undo_of(old self))
  }

pub fn App.new(take timeline: Timeline) -> App {
  claim identical(result.timeline, timeline) and result.change_count() == 0

  var selection = Selection {}
  selection.move_to_next_choice(timeline)
  App { watched: Frozen.of(watched_variables(timeline.story.value)), timeline, selection }
}

// Scores, flags, visit counts, and then the lines that may be heard only once.
fn watched_variables(story: Story) -> List<VariableId> {
  var watched = List<VariableId>()
  for id, variable in story.variables.all {
    if variable.kind.is_declared { watched.push(id) }
  }

  watched
    + story.scenes.map(scene => scene.visits)
    + story.lines.filter_map(line => if line.is_once { line.heard } else { none })
}

pub fn App.story(self) -> read Story { @timeline.story.value }
pub fn App.scene(self) -> read Scene { @timeline.story.scenes[@timeline.now.scene] }
pub fn App.line(self, id: LineId) -> read Line { @timeline.story.lines[id] }

pub spec fn App.can_choose(self, id: LineId) -> Bool {
  is_available(@timeline.story.value, @timeline.now.value.situation(), id)
}

pub fn App.is_offered(self, id: LineId) -> Bool {
  claim result == @can_choose(id)

  @timeline.now.value.is_offered(@story(), id)
}

pub spec fn line_at(timeline: Timeline, row: Int) -> LineId? {
  try (try timeline.story.scenes.get(Int(timeline.now.scene))).lines.get(row)
}

// This is none in a scene that has no lines.
pub fn App.selected_line(self) -> LineId? {
  claim result == line_at(@timeline, @selection.row)

  try @scene().lines.get(@selection.row)
}

pub fn App.is_line_locked(self) -> Bool { @selected_line() is some(id) and not @is_offered(id) }

pub fn App.select(edit self, row: Size) {
  if row == @selection.row { return }
  @selection.row = row
  @selection.explain(@timeline)
}

pub fn App.select_clue(edit self, row: Size) { @selection.clue_row = row }

// Selects a choice that closed the line, or else any that set a failing value.
pub fn App.select_likeliest_clue(edit self) {
  clues = @selection.clues.value
  closing = clues.find_where(clue => clue.kind is :closing and clue.position is not none)
  @selection.clue_row = closing else clues.find_where(clue => clue.position is not none) else 0
}

// The position of the choice behind the selected clue, if there is one.
pub fn App.clue_position(self) -> Size? {
  @selection.clues.value.get(@selection.clue_row)?.position
}

pub fn App.toggle_full_history(edit self) {
  @selection.has_full_history = not @selection.has_full_history
  @selection.explain(@timeline)
}

// Goes as far toward this position as the choices can be played.
pub fn App.go_to(edit self, position: Size) {
  claim @timeline.position() == min(position, @timeline.playable) and @has_same_choices(old self)

  reachable = min(position, @timeline.playable)
  @selection.choice_row = reachable
  if reachable == @timeline.position() { return }
  @timeline.seek(reachable)
  @selection.move_to_next_choice(@timeline)
}

// Any choice can be selected, so that it can be read, but the story only follows as far as it can.
pub fn App.select_choice(edit self, row: Size) {
  if row == @selection.choice_row { return }
  @go_to(row)
  @selection.choice_row = row
}

pub fn App.is_next_choice_selected(self) -> Bool {
  @timeline.next_choice() is not none and @selection.choice_row == @timeline.position()
}

pub fn App.step_forward(edit self) { @go_to(@timeline.position() + 1) }

pub fn App.step_back(edit self) {
  if @timeline.position() > 0 { @go_to(@timeline.position() - 1) }
}

// Choosing the line that the list already has just takes that step.
pub fn App.choose(edit self, id: LineId) {
  proved require @can_choose(id)

  spec at = old @timeline.position()
  spec list = old @timeline.choices.value
  claim @timeline.choices.value
    == if at < list.size { list.with_item_at(at, id) } else { list + [id] }
  claim if list.get(at) == id {
    @has_same_choices(old self) and @timeline.position() == at + 1
  } else {
    @is_one_change_after(old self) and @timeline.position() == @timeline.playable
  }

  if id == @timeline.next_choice() { return @step_forward() }
  @remember_version()
  @timeline.replace_next(id)
  @selection.move_to_next_choice(@timeline)
}

pub fn App.insert(edit self, id: LineId) {
  proved require @can_choose(id)

  spec at = old @timeline.position()
  spec list = old @timeline.choices.value
  claim @timeline.choices.value == list[..at] + [id] + list[at..]
  claim @is_one_change_after(old self) and @timeline.position() == @timeline.playable

  @remember_version()
  @timeline.insert(id)
  @selection.move_to_next_choice(@timeline)
}

pub fn App.remove_next(edit self) {
  require @timeline.next_choice() is not none

  claim @timeline.choices.value == (old @timeline.choices.value).without(old @timeline.position())
  claim @is_one_change_after(old self) and @timeline.position() == @timeline.playable

  @remember_version()
  @timeline.remove_next()
  @selection.move_to_next_choice(@timeline)
}

pub fn App.has_page_open(self) -> Bool { @selection.page is not none }

pub fn App.open_reading_page(edit self) {
  claim @selection.page is some(:reading) and @has_only_looked_since(old self)

  @selection.page = :reading
}

// The caller provides the search's Deadline.
pub fn App.open_ways_page(edit self) {
  require @is_line_locked()

  claim @selection.page is some(:ways(_)) and @has_only_looked_since(old self)

  line = @scene().lines[@selection.row]
  @selection.page = :ways(Frozen.of(search.find_ways(@timeline, line)))
  @selection.way_row = 0
}

pub fn App.close_page(edit self) {
  claim @selection.page is none and @has_only_looked_since(old self)

  @selection.page = none
}

pub fn App.select_way(edit self, row: Size) {
  claim @has_only_looked_since(old self)

  @selection.way_row = row
}

pub fn App.selected_way(self) -> Way? {
  some(:ways(findings)) = @selection.page else return none
  (try findings.ways.get(@selection.way_row)).way
}

// Does nothing unless a way is selected.
pub fn App.take_way(edit self) {
  // Only the choices that it names change, and the same line is selected, and is now offered.
  claim if (old self).selected_way() is some(way) {
    @timeline.choices.value == way.changed(old @timeline.choices.value)
      and @timeline.now.made == way.changed(old @timeline.now.made)
      and line_at(@timeline, @selection.row) is some(id)
      and id == line_at(old @timeline, old @selection.row)
      and @can_choose(id)
      and @is_one_change_after(old self)
      and @line_to_restore() == id
  } else {
    identical(self, old self)
  }

  way = @selected_way() else return
  @remember_version(@selected_line())
  @timeline.apply(way)

  // The line is offered here, so this is its scene again, and its row still selects it.
  prove @timeline.now.scene == old @timeline.now.scene
  @selection.move_to_row(@timeline, @selection.row)
}

pub fn App.change_count(self) -> Size { @earlier_versions.size }

pub spec fn App.line_to_restore(self) -> LineId? { @earlier_versions.last()?.opened }

pub fn App.undo(edit self) {
  // The choices and the position are as they were just before the latest change that's left.
  claim if (old self).change_count() == 0 {
    identical(self, old self)
  } else {
    @is_undo_of(old self)
  }

  claim if (old self).line_to_restore() is some(id) and @scene().lines.has(id) {
    line_at(@timeline, @selection.row) == id
  }

  // After a reload, that position may be past where the replay stops, and that line may be gone.
  version = @earlier_versions.pop() else return
  @timeline.replay_with(version.choices.value)
  @timeline.seek(min(version.position, @timeline.playable))
  @selection.return_to_line(@timeline, version.opened)
}

fn App.remember_version(edit self, opened: LineId? = none) {
  position = @timeline.position()
  @earlier_versions.push(Version { choices: @timeline.choices, position, opened })
}

// Goes on with an edited story, from the same place and line as far as that story allows.
pub fn App.reload(edit self, take story: Story) {
  proved require keeps_count(story), lists_its_lines(story), has_unique_names(story)

  claim identical(@timeline.story.value, old story) and @has_same_names(old self)
  claim @timeline.position() == min(old @timeline.position(), @timeline.playable)

  // If this scene has a line with the name of the one that was selected, that's selected.
  claim if line_at(old @timeline, old @selection.row) is some(was)
      and @scene().lines.any(id => @timeline.name_of(id) == (old @timeline).name_of(was)) {
    line_at(@timeline, @selection.row) is some(now)
      and @timeline.name_of(now) == (old @timeline).name_of(was)
  }

  selected = @selected_line()
  renumbering = @timeline.reload(story)
  for edit version in @earlier_versions { version.renumber(renumbering) }

  @watched = Frozen.of(watched_variables(@timeline.story.value))
  @selection.return_to_line(@timeline, selected.map(id => renumbering.line(id)))
  @notice = :reloaded
}

pub fn App.refuse_reload(edit self, take reason: Text) { @notice = :not_reloaded(reason) }

pub fn App.clear_notice(edit self) { @notice = none }

fn Version.renumber(edit self, renumbering: Renumbering) {
  @choices = Frozen.of(renumbering.choices(@choices.value))
  if @opened is some(id) { @opened = renumbering.line(id) }
}

fn row_of(timeline: Timeline, line: LineId?) -> Size? {
  timeline.story.scenes[timeline.now.scene].lines.find_where(id => id == line)
}

fn next_choice_row(timeline: Timeline) -> Size { row_of(timeline, timeline.next_choice()) else 0 }

fn Selection.move_to_next_choice(edit self, timeline: Timeline) {
  @move_to_row(timeline, next_choice_row(timeline))
}

// Selects the line if this scene has it, and otherwise what a step to here would.
fn Selection.return_to_line(edit self, timeline: Timeline, line: LineId?) {
  @move_to_row(timeline, row_of(timeline, line) else next_choice_row(timeline))
}

fn Selection.move_to_row(edit self, timeline: Timeline, row: Size) {
  @choice_row = timeline.position()
  @row = row
  @explain(timeline)
}

fn Selection.explain(edit self, timeline: Timeline) {
  @clues = Frozen.of(clues_for(timeline, @row, @has_full_history))
  @clue_row = 0
  @page = none
}

fn clues_for(timeline: Timeline, row: Size, has_full_history: Bool) -> List<Clue> {
  story = timeline.story.value
  id = story.scenes[timeline.now.scene].lines.get(row) else return []
  explanation.explain(story, timeline.now.ledger, story.lines[id], has_full_history)
}
