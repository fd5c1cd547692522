// What a compiled formula means. The claims on contrast are made in these terms, and the evaluator
// is proved to agree with them. So keep the two apart: nothing here may call the evaluator.
part of formula

// Says that one color on another has at least this contrast.
pub spec fn Formula.reaches(self, foreground: Rgb, background: Rgb, needed: F64) -> Bool {
  @true_contrast(foreground, background) is some(found) and found >= needed
}

pub spec fn Formula.true_contrast(self, foreground: Rgb, background: Rgb) -> F64? {
  opaque

  values = try values_of(@definitions.values, @definitions.functions, foreground, background)
  contrast = try values.get(@contrast_at)
  if contrast.is_finite() { contrast } else { none }
}

// The six channels, and then each value, which is worked out from those before it.
spec fn values_of(definitions: [List<Step>], functions: [Function], fg: Rgb, bg: Rgb) -> [F64]? {
  last = definitions.last()
    else return [F64(fg.red), F64(fg.green), F64(fg.blue), F64(bg.red), F64(bg.green), F64(bg.blue)]

  earlier = try values_of(definitions[..definitions.size - 1], functions, fg, bg)
  earlier + [try value_of(last, functions, earlier, [])]
}

// This is none unless the steps are one whole expression, which only uses what's been defined.
spec fn value_of(steps: [Step], functions: [Function], values: [F64], arguments: [F64]) -> F64? {
  decreases (functions.size, steps.size + 1)

  found = try results(steps, functions, values, arguments)
  if found.size == 1 { found[0] } else { none }
}

// Steps are expressions in postfix order. This is the value of each that isn't part of a larger
// one.
spec fn results(steps: [Step], functions: [Function], values: [F64], arguments: [F64]) -> [F64]? {
  decreases (functions.size, steps.size)

  step = steps.last() else return []
  before = try results(steps[..steps.size - 1], functions, values, arguments)
  match step {
    :number(number) => before + [number]
    :value(at) => before + [try values.get(at)]
    :parameter(at) => before + [try arguments.get(at)]
    :apply(operation) => {
      kept = before.size - operation.operands
      if kept < 0 { return none }
      before[..kept] + [arithmetic(operation, before[kept..])]
    }
    :call(at) => {
      function = try functions.get(at)
      kept = before.size - function.parameter_count
      if kept < 0 { return none }
      before[..kept] + [try value_of(function.steps, functions[..at], values, before[kept..])]
    }
  }
}

// NaN stands for an undefined number, and a comparison gives 1 or 0.
spec fn arithmetic(operation: Operation, operands: [F64]) -> F64 {
  require operands.size == operation.operands

  (a, b) = (operands[0], operands[operands.size - 1])
  if a.is_nan() or (operation != :choose and b.is_nan()) { return F64.nan() }
  match operation {
    :add => a + b
    :subtract => a - b
    :multiply => a * b
    :divide => a / b
    :power => a.pow(b)
    :negate => -a
    :at_most => if a <= b { 1.0 } else { 0.0 }
    :at_least => if a >= b { 1.0 } else { 0.0 }
    :below => if a < b { 1.0 } else { 0.0 }
    :above => if a > b { 1.0 } else { 0.0 }
    :choose => if a == 1.0 { operands[1] } else { operands[2] }
    :min => min(a, b)
    :max => max(a, b)
    :abs => a.abs()
    :sqrt => a.sqrt()
    :cbrt => a.cbrt()
    :ln => a.ln()
    :exp => a.exp()
  }
}
