// Compares the app with a plain model on generated stories. The model is written from the spec and
// README.md, and calls none of the program's code. The app gets each story as the text of a file.
import ./choices_file
import ./story_file

type Place = dock | boat | shore
type Slot = ask | joke | wait
type Small = Int where -2 <= it <= 2

data Choice { place: Place, slot: Slot }

type Fact = trust_at_least(Small) | lied | visits_below(Place, Small) | heard(Choice)

type Rule =
  | free
  | only(Fact)
  | unless(Fact)
  | both(Fact, Fact)
  | either(Fact, Fact)
  | neither(Fact, Fact)

type Outcome = nothing | gain(Small) | lose(Small) | reset(Small) | lie | confess

data ModelLine { is_once: Bool, rule: Rule, outcome: Outcome, next: Place? }
data ModelScene { outcome: Outcome, lines: [ModelLine; 3] }
data ModelStory { trust: Small, scenes: [ModelScene; 3] }

fn Choice.name(self) -> Text { "{@place.name}.{@slot.name}" }

fn ModelStory.line(self, choice: Choice) -> ModelLine {
  @scenes[Int(choice.place)].lines[Int(choice.slot)]
}

fn Fact.subject(self) -> Text {
  match self {
    :trust_at_least(_) => "trust"
    :lied => "lied"
    :visits_below(place, _) => "visits({place.name})"
    :heard(choice) => "heard({choice.name()})"
  }
}

fn Fact.written(self) -> Text {
  match self {
    :trust_at_least(number) => "trust >= {number}"
    :visits_below(_, number) => "{@subject()} < {number + 2}"
    :lied | :heard(_) => @subject()
  }
}

fn Rule.written(self) -> Text {
  match self {
    :free => ""
    :only(a) => "if {a.written()}"
    :unless(a) => "if not {a.written()}"
    :both(a, b) => "if {a.written()} and {b.written()}"
    :either(a, b) => "if {a.written()} or {b.written()}"
    :neither(a, b) => "if not ({a.written()} or {b.written()})"
  }
}

fn Outcome.written(self) -> Text {
  match self {
    :nothing => ""
    :gain(number) => "set trust += {number}"
    :lose(number) => "set trust -= {number}"
    :reset(number) => "set trust = {number}"
    :lie => "set lied = true"
    :confess => "set lied = false"
  }
}

fn ModelStory.written(self) -> Text {
  var file = "score trust = {@trust}\nflag lied\n"
  for place in Place.all {
    file.add("scene {place.name}: {place.name}\n{@scenes[Int(place)].outcome.written()}\n")
    for slot in Slot.all {
      line = @line(Choice { place, slot })
      file.add("line {slot.name}: Well?\n{line.rule.written()}\n{line.outcome.written()}\n")
      if line.is_once { file.add("once\n") }
      if line.next is some(next) { file.add("go {next.name}\n") }
    }
  }

  file
}

// `setters` says where each value was last set, in the words of a clue.
data World { place: Place, values: Map<Text, Int>, setters: Map<Text, Text> }

fn World.value(self, name: Str) -> Int { @values.get(name) else 0 }

fn World.set(edit self, name: Str, value: Int, setter: Str) {
  @values[name] = value
  @setters[name] = setter
}

fn World.undergo(edit self, outcome: Outcome, setter: Str) {
  match outcome {
    :nothing => {}
    :gain(number) => @set("trust", @value("trust") + number, setter)
    :lose(number) => @set("trust", @value("trust") - number, setter)
    :reset(number) => @set("trust", number, setter)
    :lie => @set("lied", 1, setter)
    :confess => @set("lied", 0, setter)
  }
}

fn World.arrive(edit self, model: ModelStory, place: Place, when: Str) {
  (visits, setter) = ("visits({place.name})", "on entering {place.name} {when}")
  @place = place
  @set(visits, @value(visits) + 1, setter)
  @undergo(model.scenes[Int(place)].outcome, setter)
}

fn World.is_so(self, fact: Fact) -> Bool {
  value = @value(fact.subject())
  match fact {
    :trust_at_least(number) => value >= number
    :visits_below(_, number) => value < number + 2
    :lied | :heard(_) => value == 1
  }
}

// The facts that lock a line of this scene. It's offered if there are none.
fn World.obstacles(self, model: ModelStory, choice: Choice) -> List<Fact> {
  line = model.line(choice)
  var found: List<Fact> = match line.rule {
    :free => []
    :only(a) => [a].filter(fact => not @is_so(fact))
    :unless(a) => [a].filter(fact => @is_so(fact))
    :both(a, b) => [a, b].filter(fact => not @is_so(fact))
    :either(a, b) => if @is_so(a) or @is_so(b) { [] } else { [a, b] }
    :neither(a, b) => [a, b].filter(fact => @is_so(fact))
  }

  if line.is_once and @is_so(:heard(choice)) { found.push(:heard(choice)) }
  found
}

// A snapshot from before each choice that can be played, and one from after the last of them.
fn worlds_along(model: ModelStory, choices: [Choice]) -> List<World> {
  var world = World { place: :dock, values: Map(), setters: Map() }
  world.values["trust"] = model.trust
  world.arrive(model, :dock, "at the start")

  var worlds: List<World> = [world]
  for at, choice in choices {
    if choice.place != world.place or not world.obstacles(model, choice).is_empty() { break }
    setter = "in {choice.place.name} by choice {at + 1}, {choice.name()}"
    world.set("heard({choice.name()})", 1, setter)
    world.undergo(model.line(choice).outcome, setter)
    if model.line(choice).next is some(next) { world.arrive(model, next, "after choice {at + 1}") }
    worlds.push(world)
  }

  worlds
}

fn expect_same_lines(take app: App, model: ModelStory, world: World) {
  for row, slot in Slot.all {
    app.select(row)
    obstacles = world.obstacles(model, Choice { place: world.place, slot })
    expect app.is_offered(app.scene().lines[row]) == obstacles.is_empty()

    var expected = List<Text>()
    for fact in obstacles {
      expected.push(if world.is_so(fact) { "not {fact.written()}" } else { fact.written() })
      if world.setters.get(fact.subject()) is some(setter) { expected.push(setter) }
    }

    var shown = List<Text>()
    for clue in app.clues.value {
      if clue.kind is :failure { shown.push(clue.text.cut_text(" (").0) }
      if clue.text.cut_text("last set ").1 is some(rest) { shown.push(rest.cut(':').0) }
    }

    expect shown == expected
  }
}

type Action = back | forward | go_to(u8) | choose(Slot) | insert(Slot) | remove | undo
type Actions = List<Action> where it.size <= 40

test "the app agrees with a plain model" (
  model: ModelStory,
  report: List<Choice>,
  actions: Actions,
) {
  loaded = story_file.parse(model.written())
  ids = choices_file.parse(report.map(choice => choice.name()).join("\n"), loaded)
  var app = App.new(Timeline.new(loaded, ids))
  var choices = report, position = 0, versions = List<(List<Choice>, Int)>()

  for action in actions {
    world = worlds_along(model, choices)[position]
    var altered: List<Choice>? = none
    match action {
      :back => {
        app.step_back()
        position = max(position - 1, 0)
      }
      :forward => {
        app.step_forward()
        position += 1
      }
      :go_to(target) => {
        app.go_to(target)
        position = target
      }
      :choose(slot) | :insert(slot) => {
        (choice, id) = (Choice { place: world.place, slot }, app.scene().lines[Int(slot)])
        if not app.is_offered(id) { continue }
        if action is :insert(_) {
          app.insert(id)
          altered = choices[..position] + [choice] + choices[position..]
        } else {
          app.choose(id)
          if choices.get(position) == choice {
            position += 1
          } else {
            altered = choices[..position] + [choice] + choices[min(position + 1, choices.size)..]
          }
        }
      }
      :remove => if position < choices.size {
        app.remove_next()
        altered = choices[..position] + choices[position + 1..]
      }
      :undo => {
        app.undo()
        if versions.pop() is some(version) { (choices, position) = version }
      }
    }

    if altered is some(list) {
      versions.push((choices, position))
      (choices, position) = (list, list.size)
    }

    worlds = worlds_along(model, choices)
    position = min(position, worlds.size - 1)
    expect app.timeline.choices.value.map(id => app.line(id).name) == choices.map(it => it.name())
    expect app.timeline.playable == worlds.size - 1 and app.timeline.position() == position
    expect app.scene().name == worlds[position].place.name
    for id, variable in app.story().variables.all {
      expect app.timeline.now.ledger.values[id] == worlds[position].value(variable.name)
    }

    expect_same_lines(app, model, worlds[position])
  }
}
