// A story's variables. Visit counts and heard lines are variables too, so that one mechanism tests,
// rewinds and traces all of them.
import ./condition { VariableId }

pub table Kind | is_number: Bool | is_declared: Bool {
  score        | true            | true
  flag         | false           | true
  visits       | true            | false
  heard        | false           | false
}

// The name is as a condition spells it, such as `trust` or `visits(landing)`.
pub data Variable { name: Text, kind: Kind, initial: Int = 0 }

pub type Variables { pub readonly all: List<Variable> = [], ids: Map<Text, VariableId> = Map() }

pub fn Variables.new() -> Variables { Variables {} }

// Returns none if the name is taken.
pub fn Variables.add(edit self, take variable: Variable) -> VariableId? {
  if @ids.has(variable.name) { return none }
  id = @all.size
  @ids[variable.name] = id
  @all.push(variable)
  id
}

pub fn Variables.find(self, name: Str) -> VariableId? { try @ids.get(name) }
