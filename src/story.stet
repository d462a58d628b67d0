// A story as its writer wrote it. Nothing here changes during a playthrough.

pub type SceneId = index of Story.scenes

pub data Scene { name: Text, title: Text, prose: List<Text> = [] }

// A playthrough begins in the first scene.
pub data Story { scenes: List<Scene> = [] }
