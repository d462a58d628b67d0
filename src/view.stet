// What the screen shows, and what each key does.
import extra/term_ui as ui
import ./story { Story }

pub fn show(story: Story) {
  scene = story.scenes[0]
  ui.panel(scene.title, height: :fill, () => for paragraph in scene.prose { ui.text(paragraph) })
  if ui.is_pressed(:char('q'), help: "quit") { ui.quit() }
  ui.key_help()
}
