// Matches the lines of a story to those of its edited version, by their names.
//
// A line's id is its position in the story, so an edit can change it. A choice may also name a line
// that the edit took out. Such a name is kept, with an id past the story's last line, so that the
// choice is never available and can find its line again after another edit.
import ./story { LineId, Story }

// The name that each id stands for.
pub spec fn names_of(story: Story, missing: [Text]) -> [Text] {
  story.lines.map(line => line.name) + missing
}

pub spec fn lacks_all(story: Story, names: [Text]) -> Bool {
  every name in names {
    every line in story.lines { line.name != name }
  }
}

pub type Renumbering {
  // The new id for each old one.
  pub readonly ids: List<LineId> = [],
  // The old names that the story doesn't have.
  pub readonly missing: List<Text> = [],
}

// `names` has the name of each old id.
pub fn Renumbering.new(names: [Text], story: Story) -> Renumbering {
  claim result.ids.size == names.size and lacks_all(story, result.missing)
  claim every at, id in result.ids { names_of(story, result.missing).get(Int(id)) == names[at] }

  known = story.line_ids()
  var ids = List<LineId>(), missing = List<Text>()
  for count, name in names {
    invariant ids.size == count and lacks_all(story, missing)

    if known.get(name) is some(id) {
      ids.push(id)
    } else {
      ids.push(LineId(story.lines.size + missing.size))
      missing.push(name)
    }
  }

  Renumbering { ids, missing }
}

pub fn Renumbering.line(self, id: LineId) -> LineId { @ids[Int(id)] }

pub fn Renumbering.choices(self, choices: [LineId]) -> List<LineId> { choices.map(id => @line(id)) }
