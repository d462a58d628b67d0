// A small change to the list of choices, which may open a locked line.
import ./story { LineId }

// Keeps `start` choices, takes the next `removed` out, and puts these lines there.
pub data Way { start: Size, removed: Size, inserted: List<LineId> }

pub fn Way.applied_to(self, choices: [LineId]) -> List<LineId> {
  choices[..@start] + @inserted + choices[@start + @removed..]
}

// Where a position that's after the change ends up.
pub fn Way.moved(self, position: Size) -> Size { position - @removed + @inserted.size }
