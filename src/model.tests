// Generated loops, and a plain way to run them that shares nothing with the solver or the parser.
import big { Integer }
import ./helpers { Small, whole }

pub type Name = a | b | c | d
pub type Operand = literal(Small) | named(Name)
pub type Term = single(Operand) | times(Operand, Operand) | minus(Operand, Operand)
pub type Action = add | subtract | assign | multiply | halve
pub data Line { target: Name, action: Action, term: Term }
pub type Lines = List<Line> where it.size <= 5
pub data Sample { starts: [Small; 4], lines: Lines }

// None stands for a number that's been halved, or has grown too large to follow.
pub type State = List<Integer?>

fn Operand.source(self) -> Text {
  match self {
    :literal(n) => "{n}"
    :named(name) => name.name
  }
}

pub fn Term.source(self) -> Text {
  match self {
    :single(x) => x.source()
    :times(x, y) => "{x.source()} * {y.source()}"
    :minus(x, y) => "{x.source()} - {y.source()}"
  }
}

fn Line.source(self) -> Text {
  (name, term) = (@target.name, @term.source())
  match @action {
    :add => "{name} += {term}"
    :subtract => "{name} -= {term}"
    :assign => "{name} = {term}"
    :multiply => "{name} *= {term}"
    :halve => "{name} = ({term}) / 2"
  }
}

pub fn Sample.source(self, header: Str) -> Text {
  starts = Name.all.map(name => "{name.name} = {@starts[Int(name)]}\n")
  starts.join("") + header + "\n" + @lines.map(line => "  {line.source()}\n").join("")
}

fn Operand.value(self, state: State) -> Integer? {
  match self {
    :literal(n) => whole(n)
    :named(name) => state[Int(name)]
  }
}

pub fn Term.value(self, state: State) -> Integer? {
  match self {
    :single(x) => x.value(state)
    :times(x, y) => (try x.value(state)).mul(try y.value(state))
    :minus(x, y) => (try x.value(state)).sub(try y.value(state))
  }
}

fn Line.value(self, state: State) -> Integer? {
  (current, term) = (state[Int(@target)], try @term.value(state))
  value = match @action {
    :add => (try current).add(term)
    :subtract => (try current).sub(term)
    :assign => term
    :multiply => (try current).mul(term)
    :halve => return none
  }

  if value.magnitude.bit_length() > 5000 { none } else { value }
}

// The state after each number of passes, from 0 to `passes`.
pub fn Sample.run(self, passes: Int) -> List<State> {
  var state: State = @starts.map(start => some(whole(start)))
  var states: List<State> = [state]
  for _ in 0..passes {
    for line in @lines { state[Int(line.target)] = line.value(state) }
    states.push(state)
  }

  states
}

// The same loop, changed so that each line adds to or replaces a variable using earlier ones only.
pub fn Sample.solvable(self) -> Sample {
  lines = @lines.map(line => Line {
    target: line.target,
    action: if line.action is :multiply | :halve { :add } else { line.action },
    term: match line.term {
      :single(x) => :single(x.before(line.target))
      :times(x, y) => :times(x.before(line.target), y.before(line.target))
      :minus(x, y) => :minus(x.before(line.target), y.before(line.target))
    },
  })

  Sample { starts: @starts, lines }
}

fn Operand.before(self, target: Name) -> Operand {
  :named(name) = self else return self
  if target is :a { :literal(Int(name) + 1) } else { :named(Name.all[Int(name) % Int(target)]) }
}
