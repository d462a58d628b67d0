// Compares the app with a plain model on generated stories.
import ./model { Choice, Edit, ModelClue, ModelStory, ModelTimeline, Report, Slot, World }
import ./samples { app_for, app_of, story_of }

fn expect_same_lines(take app: App, model: ModelStory, world: World) {
  for is_full in [false, true] {
    for row, slot in Slot.all {
      app.select(row)
      expect app.is_offered(app.scene().lines[row])
        == world.offers(model, Choice { place: world.place, slot })

      shown = app.selection.clues.value.map(clue => {
        ModelClue { text: clue.text, position: clue.position, is_closing: clue.kind is :closing }
      })

      expect shown == world.explain(model, slot, is_full)
    }

    app.toggle_full_history()
  }
}

type Action =
  | back
  | forward
  | go_to(u8)
  | choose(Slot)
  | insert(Slot)
  | remove
  | take_way(Slot, u8)
  | undo
  | reload(Edit)

type Actions = List<Action> where it.size <= 40

test "the app agrees with a plain model" (story: ModelStory, report: Report, actions: Actions) {
  set_time_limit(120s)  // The model plays the whole story again for each way that it tries.
  var model = ModelTimeline.new(story, report)
  var app = app_for(model)
  for action in actions {
    match action {
      :back => {
        app.step_back()
        model.go_to(model.position - 1)
      }
      :forward => {
        app.step_forward()
        model.go_to(model.position + 1)
      }
      :go_to(target) => {
        app.go_to(target)
        model.go_to(target)
      }
      :choose(slot) | :insert(slot) => {
        (choice, id) = (Choice { place: model.world().place, slot }, app.scene().lines[Int(slot)])
        if not app.is_offered(id) { continue }
        if action is :insert(_) {
          app.insert(id)
          model.insert(choice)
        } else {
          app.choose(id)
          model.choose(choice)
        }
      }
      :remove => {
        if app.timeline.next_choice() is not none { app.remove_next() }
        model.remove()
      }
      :take_way(slot, pick) => {
        app.select(Int(slot))
        if not app.is_line_locked() { continue }
        ways = model.ways(Choice { place: model.world().place, slot })
        row = pick % ways.size.clamp(1, 20)
        app.show_ways(() => false)
        app.select_way(row)
        app.take_way()
        if ways.get(row) is some(way) { model.take_way(way) }
        expect app.selection.row == Int(slot) and app.is_line_locked() == ways.is_empty()
      }
      :undo => {
        app.undo()
        model.undo()
      }
      :reload(change) => {
        model.reload(model.story.edited(change))
        app.reload(story_of(model.story.written()))
      }
    }

    expect app.timeline.choices.value.map(id => app.line(id).name)
      == model.choices.map(choice => choice.name())
    expect app.timeline.playable == model.playable() and app.timeline.position() == model.position

    world = model.world()
    expect app.scene().name == world.place.name
    for id, variable in app.story().variables.all {
      expect app.timeline.now.ledger.values[id] == world.value(variable.name)
    }

    expect_same_lines(app, model.story, world)
  }
}

// Such as `1 of a.x a.y: a.y`, for the place, the choices and the selected line.
fn App.summary(self) -> Text {
  names = @timeline.choices.value.map(id => @timeline.name(id)).join(" ")
  selected = if @selected_line() is some(id) { @line(id).name } else { "none" }
  "{@timeline.position()} of {names}: {selected}"
}

const waiting_room = "flag key / scene a: A / line wait: W / line look: L / set key = true"
  + " / line open: O / if key"

test "the same line is selected after a reload, or else the next choice's" {
  (lines, summary) = each(
    ("line open: O / line new: N / line wait: W", "1 of a.wait a.wait: a.open"),
    ("line look: L / line wait: W / line shut: S", "1 of a.wait a.wait: a.wait"),
    ("line look: L / line new: N / line open: O", "0 of a.wait a.wait: a.open"),
    (
      "line wait: W / go b / line open: O / scene b: B / line open: O",
      "1 of a.wait a.wait: b.open",
    ),
    ("line wait: W / go b / line open: O / scene b: B", "1 of a.wait a.wait: none"),
  )

  var app = app_of(waiting_room, "a.wait a.wait")
  app.step_forward()
  app.select(2)
  app.reload(story_of("scene a: A / {lines}"))
  expect app.summary() == summary
}

// The way that replaces a.wait has been taken.
fn with_door_opened() -> App {
  var app = app_of(waiting_room, "a.wait")
  app.step_forward()
  app.select(2)
  app.show_ways(() => false)
  app.select_way(2)
  app.take_way()
  expect app.summary() == "1 of a.look: a.open"
  app
}

test "undoing a way after a reload goes back to its line, as far as the story now allows" {
  (lines, summary) = each(
    ("line look: L / line open: O / line wait: W", "1 of a.wait: a.open"),
    ("line look: L / line wait: W / line shut: S", "1 of a.wait: a.look"),
    ("line look: L / line open: O / line wait: W / if key", "0 of a.wait: a.open"),
    ("line look: L / line open: O", "0 of a.wait: a.open"),
  )

  var app = with_door_opened()
  app.reload(story_of("flag key / scene a: A / {lines}"))
  app.undo()
  expect app.summary() == summary and app.change_count() == 0
}

test "an edit that's taken back loses nothing that undo would restore" {
  var app = with_door_opened()
  app.reload(story_of("scene b: B"))
  expect app.summary() == "0 of a.look: none"
  app.reload(story_of(waiting_room))
  app.undo()
  expect app.summary() == "1 of a.wait: a.open"
}
