// A story as its writer wrote it. Nothing here changes during a playthrough.
import ./condition { Condition, VariableId }
import ./variables { Variables }

pub type SceneId = index of Story.scenes
pub type LineId = index of Story.lines

pub type Operation = set(i32) | add(i32) | subtract(i32)
pub data Effect { variable: VariableId, operation: Operation }

pub data Scene {
  name: Text,
  title: Text,
  visits: VariableId,
  // These happen each time the scene is entered. The first counts the visit.
  effects: List<Effect>,
  prose: List<Text> = [],
  lines: List<LineId> = [],
}

// A dialogue option.
pub data Line {
  name: Text,  // Such as `landing.greet`, which is unique in the story.
  scene: SceneId,
  text: Text,
  heard: VariableId,
  // These happen when the line is chosen. The first marks it as heard.
  effects: List<Effect>,
  // For a line that may be heard only once, this includes that it hasn't been.
  condition: Condition = :all_of([]),
  // The `if` and `once` rows that the condition was made from.
  condition_rows: List<Text> = [],
  is_once: Bool = false,
  reply: List<Text> = [],
  // Without one, the story stays in the scene and doesn't enter it again.
  next: SceneId? = none,
}

pub data Story {
  variables: Variables = Variables.new(),
  scenes: List<Scene> = [],
  lines: List<Line> = [],
}

pub const opening_scene = SceneId(0)
