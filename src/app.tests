// Compares the app with a plain model on generated stories, which it gets as the text of a file.
import ./choices_file
import ./model { Choice, ModelClue, ModelStory, Report, Slot, World }
import ./story_file

fn expect_same_lines(take app: App, model: ModelStory, world: World) {
  for is_full in [false, true] {
    for row, slot in Slot.all {
      app.select(row)
      expect app.is_offered(app.scene().lines[row])
        == world.offers(model, Choice { place: world.place, slot })

      shown = app.clues.value.map(clue => {
        ModelClue { text: clue.text, position: clue.position, is_closing: clue.kind is :closing }
      })

      expect shown == world.explain(model, slot, is_full)
    }

    app.toggle_full_history()
  }
}

type Action = back | forward | go_to(u8) | choose(Slot) | insert(Slot) | remove | undo
type Actions = List<Action> where it.size <= 40

test "the app agrees with a plain model" (model: ModelStory, report: Report, actions: Actions) {
  var choices = report.choices(model), position = 0, versions = List<(List<Choice>, Int)>()
  loaded = story_file.parse(model.written())
  ids = choices_file.parse(choices.map(choice => choice.name()).join("\n"), loaded)
  var app = App.new(Timeline.new(loaded, ids))

  for action in actions {
    place = model.play(choices[..position]).0.place
    var altered: List<Choice>? = none
    match action {
      :back => {
        app.step_back()
        position = max(position - 1, 0)
      }
      :forward => {
        app.step_forward()
        position += 1
      }
      :go_to(target) => {
        app.go_to(target)
        position = target
      }
      :choose(slot) | :insert(slot) => {
        (choice, id) = (Choice { place, slot }, app.scene().lines[Int(slot)])
        if not app.is_offered(id) { continue }
        if action is :insert(_) {
          app.insert(id)
          altered = choices[..position] + [choice] + choices[position..]
        } else {
          app.choose(id)
          if choices.get(position) == choice {
            position += 1
          } else {
            altered = choices[..position] + [choice] + choices[min(position + 1, choices.size)..]
          }
        }
      }
      :remove => if position < choices.size {
        app.remove_next()
        altered = choices[..position] + choices[position + 1..]
      }
      :undo => {
        app.undo()
        if versions.pop() is some(version) { (choices, position) = version }
      }
    }

    if altered is some(list) {
      versions.push((choices, position))
      (choices, position) = (list, list.size)
    }

    (_, playable) = model.play(choices)
    position = min(position, playable)
    (world, _) = model.play(choices[..position])
    expect app.timeline.choices.value.map(id => app.line(id).name) == choices.map(it => it.name())
    expect app.timeline.playable == playable and app.timeline.position() == position
    expect app.scene().name == world.place.name
    for id, variable in app.story().variables.all {
      expect app.timeline.now.ledger.values[id] == world.value(variable.name)
    }

    expect_same_lines(app, model, world)
  }
}
