// A story as its writer wrote it. Nothing here changes during a playthrough.
import ./condition { Condition, VariableId }
import ./variables { Kind, Variable, Variables }

pub type SceneId = index of Story.scenes

// A choice's id may lie past the end of the lines, if a reload has taken its line out of the story
// (see renumbering.stet). So use `get`, unless the line is in a scene or has been played.
pub type LineId = index of Story.lines

pub type Operation = set(i32) | add(i32) | subtract(i32)
pub data Effect { variable: VariableId, operation: Operation }

pub data Scene {
  name: Text,
  title: Text,
  visits: VariableId,
  // These happen each time the scene is entered. The first counts the visit.
  effects: List<Effect>,
  prose: List<Text> = [],
  lines: List<LineId> = [],
}

// A dialogue option.
pub data Line {
  name: Text,  // Such as `landing.greet`, which is unique in the story.
  scene: SceneId,
  text: Text,
  heard: VariableId,
  // These happen when the line is chosen. The first marks it as heard.
  effects: List<Effect>,
  // For a line that may be heard only once, this includes that it hasn't been.
  condition: Condition = :all_of([]),
  // The `if` and `once` rows that the condition was made from.
  condition_rows: List<Text> = [],
  is_once: Bool = false,
  reply: List<Text> = [],
  // Without one, the story stays in the scene and doesn't enter it again.
  next: SceneId? = none,
}

pub data Story {
  variables: Variables = Variables.new(),
  scenes: List<Scene> = [],
  lines: List<Line> = [],
}

pub const opening_scene = SceneId(0)

// Each line's id, by its name.
pub fn Story.line_ids(self) -> Map<Text, LineId> {
  claim every line in @lines { result.has(line.name) }
  claim every name, id in result { @lines.get(Int(id))?.name == name }

  var ids = Map<Text, LineId>()
  for id: LineId, line in @lines { ids[line.name] = id }
  ids
}

// Whether no two lines have the same name.
pub spec fn has_unique_names(story: Story) -> Bool {
  every at, line in story.lines {
    every other in 0..at { story.lines[other].name != line.name }
  }
}

// Whether each scene lists all of its own lines, and no others.
pub spec fn lists_its_lines(story: Story) -> Bool {
  (every id: LineId, line in story.lines {
    story.scenes.get(Int(line.scene)) is some(scene) and scene.lines.has(id)
  })
    and every id: SceneId, scene in story.scenes {
      every listed in scene.lines { story.lines.get(Int(listed))?.scene == id }
    }
}

// Visits and hearings are counted by ordinary effects, and `once` is an ordinary condition. This
// says that a story has those, and that nothing else touches the variables that they use.
pub spec fn keeps_count(story: Story) -> Bool {
  variables = story.variables.all
  (every scene in story.scenes { counts_visits(scene, variables) })
    and (every line in story.lines { marks_hearing(line, variables) and obeys_once(line) })
    and (every at, scene in story.scenes {
      every other in 0..at { story.scenes[other].visits != scene.visits }
    })
    and every at, line in story.lines {
      every other in 0..at { story.lines[other].heard != line.heard }
    }
}

pub spec fn counts_visits(scene: Scene, variables: [Variable]) -> Bool {
  starts_at_zero(scene.visits, :visits, variables)
    and scene.effects.first() == Effect { variable: scene.visits, operation: :add(1) }
    and every at in 1..scene.effects.size { is_declared(scene.effects[at].variable, variables) }
}

pub spec fn marks_hearing(line: Line, variables: [Variable]) -> Bool {
  starts_at_zero(line.heard, :heard, variables)
    and line.effects.first() == Effect { variable: line.heard, operation: :set(1) }
    and every at in 1..line.effects.size { is_declared(line.effects[at].variable, variables) }
}

pub spec fn obeys_once(line: Line) -> Bool {
  not line.is_once
    or line.condition is :all_of(parts) and any part in parts { is_unheard(part, line.heard) }
}

// Whether this is the condition that `once` stands for.
pub spec fn is_unheard(condition: Condition, heard: VariableId) -> Bool {
  condition is :negated(:test(test))
    and test.variable == heard
    and test.comparison is :unequal
    and test.against is :number(0)
}

pub spec fn starts_at_zero(id: VariableId, kind: Kind, variables: [Variable]) -> Bool {
  variables.get(id) is some(variable) and variable.kind == kind and variable.initial == 0
}

// Whether this is one of the writer's own scores and flags.
pub spec fn is_declared(id: VariableId, variables: [Variable]) -> Bool {
  variables.get(id) is some(variable) and variable.kind is :score | :flag
}
