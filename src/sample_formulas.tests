// Random formulas, kept as trees, and a model that works them out by README.md's rules. It shares
// nothing with the real evaluator: it has no stack, and looks things up by name.
import random { Rng }
import ./rgb { Rgb }

type Term =
  | number(F64)
  | name(Text)
  | minus(Term)
  | infix(Term, symbol: Text, Term)
  | call(name: Text, List<Term>)
  | choice(left: Term, symbol: Text, right: Term, when_true: Term, when_false: Term)

type Definition { name: Text, parameters: List<Text>, body: Term }
pub type SampleFormula { definitions: List<Definition> }

// Each name that a term may use, and how many arguments it takes.
type Usable = (Text, Int)

const channels: List<Text> = ["fg.r", "fg.g", "fg.b", "bg.r", "bg.g", "bg.b"]

const built_in: List<Usable> = [
  ("min", 2),
  ("max", 2),
  ("abs", 1),
  ("sqrt", 1),
  ("cbrt", 1),
  ("ln", 1),
  ("exp", 1),
]

// `contrast` comes after some values and functions, and may have others below it.
pub fn random_formula(edit rng: Rng) -> SampleFormula {
  var definitions = List<Definition>(), own = List<Usable>()
  contrast_at = rng.below(5)
  for at in 0..=contrast_at + rng.below(2) {
    name = if at == contrast_at { "contrast" } else { "d{at}" }
    parameters = List.filled_by(if at == contrast_at { 0 } else { rng.below(4) }, n => "p{n}")
    body = random_term(edit rng, own + parameters.map(parameter => (parameter, 0)), 3)
    own.push((name, parameters.size))
    definitions.push(Definition { name, parameters, body })
  }

  SampleFormula { definitions }
}

fn random_term(edit rng: Rng, own: [Usable], depth: Int) -> Term {
  if depth == 0 {
    names: List<Text> = own.filter_map(((name, count)) => if count == 0 { name } else { none })
    return match rng.below(4) {
      0 => :number(F64(rng.below(13)) / 4.0)
      1 => :name(pick(edit rng, channels))
      else => :name(pick(edit rng, if names.is_empty() { channels } else { names }))
    }
  }

  parts =
    List.filled_by(4, _ => random_term(edit rng, own, max(rng.below(depth), rng.below(depth))))
  match rng.below(10) {
    0 => :minus(parts[0])
    1 => :choice(parts[0], pick(edit rng, ["<", "<=", ">", ">="]), parts[1], parts[2], parts[3])
    2..=5 => :infix(parts[0], pick(edit rng, ["+", "-", "*", "/", "^"]), parts[1])
    else => {
      usable = if own.is_empty() or rng.below(3) == 0 { built_in[..] } else { own }
      (name, count) = usable[rng.below(usable.size)]
      if count == 0 { :name(name) } else { :call(name, copy parts[..count]) }
    }
  }
}

fn pick(edit rng: Rng, choices: [Text]) -> Text { choices[rng.below(choices.size)] }

// Returns a line for each definition, without its `let`.
pub fn SampleFormula.lines(self) -> List<Text> {
  @definitions.map(definition => {
    listed = if definition.parameters.is_empty() {
      ""
    } else {
      "({definition.parameters.join(", ")})"
    }

    "{definition.name}{listed} = {written(definition.body, 0)}"
  })
}

// Uses parentheses only where they'd be needed on paper: around a term that binds more loosely than
// its place allows.
fn written(term: Term, loosest: Int) -> Text {
  (binding, text) = match term {
    :choice(left, symbol, right, yes, no) => {
      condition = "{written(left, 1)} {symbol} {written(right, 1)}"
      (0, "if {condition} then {written(yes, 0)} else {written(no, 0)}")
    }
    :infix(left, "^", right) => (3, "{written(left, 4)}^{written(right, 3)}")
    :infix(left, symbol, right) => {
      level = if symbol is "+" | "-" { 1 } else { 2 }
      (level, "{written(left, level)} {symbol} {written(right, level + 1)}")
    }
    :minus(inner) => (3, "-{written(inner, 3)}")
    :call(name, arguments) => (4, "{name}({arguments.map(each => written(each, 0)).join(", ")})")
    :name(name) => (4, name)
    :number(number) => (4, "{number}")
  }

  if binding < loosest { "({text})" } else { text }
}

pub fn SampleFormula.contrast(self, fg: Rgb, bg: Rgb) -> F64? {
  var known = Map<Text, F64>()
  for at, channel in [fg.red, fg.green, fg.blue, bg.red, bg.green, bg.blue] {
    known[channels[at]] = F64(channel)
  }

  found = try @value(:name("contrast"), known)
  if found.is_finite() { found } else { none }
}

// Returns none for an undefined number. A function is given one as NaN, since it may not use it.
fn SampleFormula.value(self, term: Term, known: Map<Text, F64>) -> F64? {
  found = match term {
    :number(number) => number
    :name(name) => if known.get(name) is some(value) { value } else { try @call(name, [], known) }
    :minus(inner) => -(try @value(inner, known))
    :infix(left, symbol, right) =>
      calculate(symbol, [try @value(left, known), try @value(right, known)])
    :choice(left, symbol, right, yes, no) => {
      (a, b) = (try @value(left, known), try @value(right, known))
      holds =
        (a < b and symbol.has('<')) or (a > b and symbol.has('>')) or (a == b and symbol.has('='))
      try @value(if holds { yes } else { no }, known)
    }
    :call(name, arguments) =>
      try @call(name, arguments.map(each => @value(each, known) else F64.nan()), known)
  }

  if found.is_nan() { none } else { found }
}

fn SampleFormula.call(self, name: Str, arguments: [F64], known: Map<Text, F64>) -> F64? {
  if @definitions.first_where(definition => definition.name == name) is some(definition) {
    var inside = copy known
    for at, parameter in definition.parameters { inside[parameter] = arguments[at] }
    return @value(definition.body, inside)
  }

  if arguments.any(number => number.is_nan()) { none } else { calculate(name, arguments) }
}

fn calculate(operation: Str, x: [F64]) -> F64 {
  match operation {
    "+" => x[0] + x[1]
    "-" => x[0] - x[1]
    "*" => x[0] * x[1]
    "/" => x[0] / x[1]
    "^" => x[0].pow(x[1])
    "min" => min(x[0], x[1])
    "max" => max(x[0], x[1])
    "abs" => x[0].abs()
    "sqrt" => x[0].sqrt()
    "cbrt" => x[0].cbrt()
    "ln" => x[0].ln()
    "exp" => x[0].exp()
    else => panic("{operation} isn't built in")
  }
}
