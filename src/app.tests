// Compares the app with a plain model on generated stories.
import ./model { Choice, Edit, ModelClue, ModelStory, ModelTimeline, Report, Slot, World }
import ./samples { app_for, story_of }
import ./search { Deadline, StepLimit }

fn expect_same_lines(take app: App, model: ModelStory, world: World) {
  for is_full in [false, true] {
    for row, slot in Slot.all {
      app.select(row)
      expect app.is_offered(app.scene().lines[row])
        == world.offers(model, Choice { place: world.place, slot })

      shown = app.selection.clues.value.map(clue => {
        ModelClue { text: clue.text, position: clue.position, is_closing: clue.kind is :closing }
      })

      expect shown == world.explain(model, slot, is_full)
    }

    app.toggle_full_history()
  }
}

type Action =
  | back
  | forward
  | go_to(u8)
  | choose(Slot)
  | insert(Slot)
  | remove
  | take_way(Slot, u8)
  | undo
  | reload(Edit)

type Actions = List<Action> where it.size <= 40

test "the app agrees with a plain model" (story: ModelStory, report: Report, actions: Actions) {
  set_time_limit(120s)  // The model plays the whole story again for each way that it tries.
  var model = ModelTimeline.new(story, report)
  var app = app_for(model)
  for action in actions {
    match action {
      :back => {
        app.step_back()
        model.go_to(model.position - 1)
      }
      :forward => {
        app.step_forward()
        model.go_to(model.position + 1)
      }
      :go_to(target) => {
        app.go_to(target)
        model.go_to(target)
      }
      :choose(slot) | :insert(slot) => {
        (choice, id) = (Choice { place: model.world().place, slot }, app.scene().lines[Int(slot)])
        if not app.is_offered(id) { continue }
        if action is :insert(_) {
          app.insert(id)
          model.insert(choice)
        } else {
          app.choose(id)
          model.choose(choice)
        }
      }
      :remove => {
        if app.timeline.next_choice() is not none { app.remove_next() }
        model.remove()
      }
      :take_way(slot, pick) => {
        app.select(Int(slot))
        if not app.is_line_locked() { continue }
        ways = model.ways(Choice { place: model.world().place, slot })
        row = pick % ways.size.clamp(1, 20)
        with Deadline = StepLimit {} { app.open_ways_page() }
        app.select_way(row)
        app.take_way()
        if ways.get(row) is some(way) { model.take_way(way) }
        expect app.selection.row == Int(slot) and app.is_line_locked() == ways.is_empty()
      }
      :undo => {
        app.undo()
        model.undo()
      }
      :reload(change) => {
        model.reload(model.story.edited(change))
        app.reload(story_of(model.story.written()))
      }
    }

    expect app.timeline.choices.value.map(id => app.line(id).name)
      == model.choices.map(choice => choice.name())
    expect app.timeline.playable == model.playable() and app.timeline.position() == model.position

    world = model.world()
    expect app.scene().name == world.place.name
    for id, variable in app.story().variables.all {
      expect app.timeline.now.ledger.values[id] == world.value(variable.name)
    }

    expect_same_lines(app, model.story, world)
  }
}
