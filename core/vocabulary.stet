// Looks up the names that a design's rules use, as quickly among many as among few.

import ./design { Action, Design, Input, Term }

type Positions = Map<Text, Size>

pub type Vocabulary {
  pub readonly inputs: List<Input>,
  pub readonly actions: List<Action>,
  input_positions: Positions,
  term_positions: List<Positions>,  // There's one for each input.
  action_positions: Positions,
}
  claim are_positions_of(@input_positions, @inputs.map(input => input.name))
  claim are_positions_of(@action_positions, @actions.map(action => action.name))
  claim @term_positions.size == @inputs.size and every at, input in @inputs {
    are_positions_of(@term_positions[at], input.terms.map(term => term.name))
  }

pub fn Vocabulary.new(design: Design) -> Vocabulary {
  claim identical(result.inputs, design.inputs) and identical(result.actions, design.actions)

  Vocabulary {
    inputs: design.inputs,
    actions: design.actions,
    input_positions: positions_of(design.inputs.map(input => input.name)),
    term_positions: design.inputs.map(input => positions_of(input.terms.map(term => term.name))),
    action_positions: positions_of(design.actions.map(action => action.name)),
  }
}

pub fn Vocabulary.find_input(self, name: Str) -> Size? {
  claim if result is some(at) { at < @inputs.size and @inputs[at].name == name }

  try @input_positions.get(name)
}

pub fn Vocabulary.term(self, input: Size, name: Str) -> read Term? {
  proved require input < @inputs.size

  claim if result is some(found) {
    found.name == name and any term in @inputs[input].terms { identical(term, found) }
  }

  @inputs[input].terms[try @term_positions[input].get(name)]
}

pub fn Vocabulary.action(self, name: Str) -> read Action? {
  claim if result is some(found) {
    found.name == name and any action in @actions { identical(action, found) }
  }

  @actions[try @action_positions.get(name)]
}

fn positions_of(names: [Text]) -> Positions {
  claim are_positions_of(result, names)

  var positions = Positions()
  for at, name in names { positions[name] = at }
  positions
}

spec fn are_positions_of(positions: Positions, names: [Text]) -> Bool {
  every name, at in positions { at < names.size and names[at] == name }
}
