// The team's contrast formula: a list of definitions, of which one is named `contrast`.
//
// A definition is compiled to steps for a stack machine as it's read. It can only use those before
// it, so there's no recursion and every formula ends.
part formula_meaning

import scan { Scanner }
import ./comments
import ./rgb { Rgb }
import ./words { in_formula }

// The channels of the two colors, from 0 to 255. They're the first values of every formula.
const inputs: List<Text> = ["fg.r", "fg.g", "fg.b", "bg.r", "bg.g", "bg.b"]

const keywords: List<Text> = ["if", "then", "else"]
const letters = ascii_set_where(c => c is 'a'..='z' | 'A'..='Z' | '_')

table Operation | symbol: Str | operands: Int {
  add           | "+"         | 2
  subtract      | "-"         | 2
  multiply      | "*"         | 2
  divide        | "/"         | 2
  power         | "^"         | 2
  negate        | "-"         | 1
  at_most       | "<="        | 2
  at_least      | ">="        | 2
  below         | "<"         | 2
  above         | ">"         | 2
  choose        | "if"        | 3
  min           | "min"       | 2
  max           | "max"       | 2
  abs           | "abs"       | 1
  sqrt          | "sqrt"      | 1
  cbrt          | "cbrt"      | 1
  ln            | "ln"        | 1
  exp           | "exp"       | 1
}

const built_in_functions: List<Operation> = [:min, :max, :abs, :sqrt, :cbrt, :ln, :exp]

type Step = number(F64) | value(Size) | parameter(Size) | apply(Operation) | call(Size)
type Function { parameter_count: Size, steps: List<Step> }

// What a name stands for.
type Meaning { step: Step, argument_count: Int = 0 }

// The definitions that have been read so far.
pub type Definitions {
  names: Map<Text, Meaning>,
  values: List<List<Step>> = [],
  functions: List<Function> = [],
}

pub type Formula { definitions: Definitions, contrast_at: Size }

pub fn Definitions.new() -> Definitions {
  var names = Map<Text, Meaning>()
  for at, name in inputs { names[name] = Meaning { step: :value(at) } }
  for operation in built_in_functions {
    names[operation.symbol] = Meaning {
      step: :apply(operation),
      argument_count: operation.operands,
    }
  }

  Definitions { names }
}

// Reads `name = expression` or `name(a, b) = expression`.
pub fn Definitions.read(edit self, edit input: Scanner) {
  name = read_new_name(edit input, @names)
  var compiler = Compiler { names: @names }, parameter_count: Size = 0
  if input.eat_token("(") {
    loop {
      parameter = read_new_name(edit input, compiler.names)
      compiler.names[parameter] = Meaning { step: :parameter(parameter_count) }
      parameter_count += 1
      if not input.eat_token(",") { break }
    }

    input.expect_token(")")
  }

  input.expect_token("=")
  refuse_double_slash(input)
  compiler.expression(edit input) catch TooDeep(_) { fail input.error("this is nested too deeply") }

  if parameter_count == 0 {
    @names[name] = Meaning { step: :value(inputs.size + @values.size) }
    @values.push(compiler.steps)
  } else {
    @names[name] = Meaning { step: :call(@functions.size), argument_count: parameter_count }
    @functions.push(Function { parameter_count, steps: compiler.steps })
  }
}

// Python divides with `//`. Here it starts a comment, which would silently drop the divisor.
fn refuse_double_slash(input: Scanner) {
  offset = comments.find_division(input.rest) else return
  fail input.error_at(input.offset() + offset, "divide with /, or put the comment on its own line")
}

fn read_new_name(edit input: Scanner, taken: Map<Text, Meaning>) -> Text {
  word = words.read(edit input, in_formula)
  name = word.text
  if name.is_empty() or not letters.has(name[0]) or name.has('.') {
    fail word.error(input, "expected a name")
  }

  if taken.has(name) or keywords.has(name) { fail word.taken(input) }
  name
}

// Returns none unless there's a value named `contrast`.
pub fn Definitions.finish(take self) -> Formula? {
  :value(contrast_at) = (try @names.get("contrast")).step else return none
  Formula { definitions: self, contrast_at }
}

// Returns the contrast of one color on another, or none if the formula gives no finite number for
// them, as when it divides by zero.
pub fn Formula.contrast(self, foreground: Rgb, background: Rgb) -> F64? {
  claim identical(result, @true_contrast(foreground, background))

  var stack = List<F64>()
  stack.extend([F64(foreground.red), F64(foreground.green), F64(foreground.blue)])
  stack.extend([F64(background.red), F64(background.green), F64(background.blue)])

  // Each value leaves its result on the stack, where later ones find it.
  for at, steps in @definitions.values {
    invariant values_of(@definitions.values[..at], @definitions.functions, foreground, background)
        is some(known)
      and identical(known, stack[..])

    run(steps, @definitions.functions, stack.size, stack.size, edit stack)
  }

  contrast = stack[@contrast_at]
  if contrast.is_finite() { contrast } else { none }
}

// Pushes the result of the steps. The stack begins with the values that they may use, and has
// their arguments from `frame` on.
fn run(steps: [Step], functions: [Function], value_count: Int, frame: Int, edit stack: List<F64>) {
  require 0 <= value_count <= frame <= stack.size
  claim value_of(steps, functions, (old stack)[..value_count], (old stack)[frame..]) is some(value)
    and identical(stack[..], old stack + [value])

  spec start = stack
  floor = stack.size
  for done, step in steps {
    invariant results(steps[..done], functions, start[..value_count], start[frame..])
        is some(pending)
      and identical(stack[..], start + pending)

    match step {
      :number(number) => stack.push(number)
      :value(at) => stack.push(stack[..value_count][at])
      :parameter(at) => stack.push(stack[frame..floor][at])
      :apply(operation) => {
        first = first_operand(stack, floor, operation.operands)
        stack[first] = operation.apply(stack[first..])
        stack.truncate(first + 1)
      }
      :call(at) => {
        first = first_operand(stack, floor, functions[at].parameter_count)
        run(functions[at].steps, functions[..at], value_count, first, edit stack)
        stack.remove_range(first, stack.size - 1)
      }
    }
  }

  if stack.size != floor + 1 { panic("a definition has one result") }
}

fn first_operand(stack: [F64], floor: Size, count: Int) -> Int {
  if count > stack.size - floor { panic("a step comes after its operands") }
  stack.size - count
}

// An undefined number makes whatever uses it undefined, even a comparison, so that it can't pass
// for a good contrast. Only the branch that an `if` doesn't take is ignored.
fn Operation.apply(self, x: [F64]) -> F64 {
  proved require x.size == @operands
  claim identical(result, arithmetic(self, x))

  used = if self == :choose { x[..1] } else { x }
  if used.any(number => number.is_nan()) { return F64.nan() }

  match self {
    :add => x[0] + x[1]
    :subtract => x[0] - x[1]
    :multiply => x[0] * x[1]
    :divide => x[0] / x[1]
    :power => x[0].pow(x[1])
    :negate => -x[0]
    :at_most => truth(x[0] <= x[1])
    :at_least => truth(x[0] >= x[1])
    :below => truth(x[0] < x[1])
    :above => truth(x[0] > x[1])
    :choose => if x[0] == 1.0 { x[1] } else { x[2] }
    :min => min(x[0], x[1])
    :max => max(x[0], x[1])
    :abs => x[0].abs()
    :sqrt => x[0].sqrt()
    :cbrt => x[0].cbrt()
    :ln => x[0].ln()
    :exp => x[0].exp()
  }
}

fn truth(holds: Bool) -> F64 {
  if holds { 1.0 } else { 0.0 }
}

// Compiles one definition by recursive descent, with a method for each level of precedence.
type Compiler { names: Map<Text, Meaning>, steps: List<Step> = [] }

fn Compiler.expression(edit self, edit input: Scanner) {
  max_depth 500

  if not input.eat_keyword("if", in_formula) { return @sum(edit input) }

  @sum(edit input)
  comparison = read_operator(edit input, [:at_most, :at_least, :below, :above])
    else fail input.error("expected <, <=, > or >=")
  @sum(edit input)
  @steps.push(:apply(comparison))
  for keyword in ["then", "else"] {
    if not input.eat_keyword(keyword, in_formula) { fail input.error("expected {keyword}") }
    @expression(edit input)
  }

  @steps.push(:apply(:choose))
}

fn Compiler.sum(edit self, edit input: Scanner) {
  @product(edit input)
  while read_operator(edit input, [:add, :subtract]) is some(operation) {
    @product(edit input)
    @steps.push(:apply(operation))
  }
}

fn Compiler.product(edit self, edit input: Scanner) {
  @factor(edit input)
  while read_operator(edit input, [:multiply, :divide]) is some(operation) {
    @factor(edit input)
    @steps.push(:apply(operation))
  }
}

// As on paper, -2^2 is -4, and 2^3^2 is 2^9.
fn Compiler.factor(edit self, edit input: Scanner) {
  max_depth 500

  if input.eat_token("-") {
    @factor(edit input)
    return @steps.push(:apply(:negate))
  }

  @operand(edit input)
  if input.eat_token("^") {
    @factor(edit input)
    @steps.push(:apply(:power))
  }
}

fn Compiler.operand(edit self, edit input: Scanner) {
  if input.eat_token("(") {
    @expression(edit input)
    return input.expect_token(")")
  }

  word = words.read(edit input, in_formula)
  text = word.text
  if text.is_empty() or keywords.has(text) {
    fail word.error(input, "expected a number, a name or (")
  }

  if not letters.has(text[0]) {
    number = parse_number(text) else fail word.error(input, "{text} isn't a number")
    return @steps.push(:number(number))
  }

  meaning = @names.get(text) else fail word.error(input, "{text} isn't defined above")
  wanted = meaning.argument_count
  if @arguments(edit input) != wanted {
    fail word.error(input, "{text} takes {wanted.with_noun("argument", "arguments")}")
  }

  @steps.push(meaning.step)
}

// Compiles the arguments in parentheses, if there are any, and returns how many there are.
fn Compiler.arguments(edit self, edit input: Scanner) -> Int {
  if not input.eat_token("(") { return 0 }
  var count = 0
  loop {
    @expression(edit input)
    count += 1
    if not input.eat_token(",") { break }
  }

  input.expect_token(")")
  count
}

fn read_operator(edit input: Scanner, choices: [Operation]) -> Operation? {
  for operation in choices {
    if input.eat_token(operation.symbol) { return operation }
  }

  none
}

// Reads a plain decimal number, such as 4.5.
pub fn parse_number(word: Str) -> F64? {
  if not word.bytes.all(c => c is '0'..='9' | '.') { return none }
  number = try word.to_float()
  if number.is_finite() { number } else { none }
}
