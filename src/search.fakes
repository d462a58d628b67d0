// A deadline that passes once the search has tried this many choices. By default it never does.
pub data StepLimit { steps: Int = Int.max_value() }

pub StepLimit is Deadline {
  fn has_passed(edit self) -> Bool {
    @steps -= 1
    @steps < 0
  }
}
