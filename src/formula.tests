import random
import ./sample_formulas { random_formula }

fn compiled(lines: [Str]) -> Formula {
  var definitions = Definitions.new()
  for line in lines {
    var input = scan.new(line)
    definitions.read(edit input)
    input.expect_end()
  }

  definitions.finish() else panic("no contrast is defined")
}

fn value_of(expression: Str) -> F64? {
  compiled(["contrast = {expression}"])
    .contrast(Rgb { red: 1, green: 2, blue: 3 }, Rgb { red: 4, green: 5, blue: 6 })
}

fn complaint(lines: [Str]) -> Text {
  _ = compiled(lines) catch e { return "{e.column}: {e.message}" }
  "accepted"
}

test "arithmetic follows the usual precedence" {
  expect value_of("1 + 2 * 3") == 7.0
  expect value_of("(1 + 2) * 3") == 9.0
  expect value_of("10 - 3 - 2") == 5.0
  expect value_of("12 / 3 / 2") == 2.0
  expect value_of("-2^2") == -4.0
  expect value_of("2^3^2") == 512.0
  expect value_of("3 * 2^-1") == 1.5
}

test "the built-in functions and inputs have their usual values" {
  expect value_of("min(2, 3) * 10 + max(2, 3)") == 23.0
  expect value_of("abs(-2) + sqrt(100) + cbrt(27)") == 15.0
  expect (value_of("ln(10) + exp(1)") else 0.0).is_near(2.302585 + 2.718282, 1e-6)
  expect ["fg.r", "fg.g", "fg.b", "bg.r", "bg.g", "bg.b"].filter_map(name => value_of(name))
    == [1.0, 2.0, 3.0, 4.0, 5.0, 6.0]
}

test "each comparison is right on either side of a tie, and at it" (left: u8, right: u8) {
  for (symbol, holds) in [
    ("<", left < right),
    ("<=", left <= right),
    (">", left > right),
    (">=", left >= right),
  ] {
    expect value_of("if {left} {symbol} {right} then 7 else 8") == if holds { 7.0 } else { 8.0 }
  }
}

test "functions use their parameters, earlier functions and earlier values" {
  formula = compiled([
    "ten = 10",
    "digits(a, b) = a * ten + b",
    "swapped(a, b) = digits(b, a) + a / 10",
    "contrast = 100 * digits(1, 2) + swapped(5, digits(0, 3))",
    "unused = 1 / 0",
  ])
  expect formula.contrast(rgb.black, rgb.white) == 1235.5
}

test "any formula gives exactly what a plain model of it gives" (seed: u64, fg: Rgb, bg: Rgb) {
  var rng = random.new(seed), numbers = 0
  for _ in 0..40 {
    sample = random_formula(edit rng)
    lines = sample.lines()
    expected = sample.contrast(fg, bg)
    expect (lines, compiled(lines.map(line => line[..])).contrast(fg, bg)) == (lines, expected)
    if expected is not none { numbers += 1 }
  }

  expect numbers >= 10  // Agreeing that there's no number would show little.
}

test "an undefined number is never a contrast" {
  expect value_of(each("1 / 0", "0 / 0", "max(sqrt(-1), 5)", "ln(-1) ^ 0")) is none
  expect value_of("if sqrt(-1) < 1 then 0 else 21") is none
  expect value_of("if 1 < 2 then 3 else sqrt(-1)") == 3.0
}

test "a mistake is reported where it is" {
  expect complaint(["contrast = 1 +"]) == "15: expected a number, a name or ("
  expect complaint(["contrast = contrast"]) == "12: contrast isn't defined above"
  expect complaint(["f(x) = f(x)"]) == "8: f isn't defined above"
  expect complaint(["contrast = min(1)"]) == "12: min takes 2 arguments"
  expect complaint(["f(x) = x", "contrast = f"]) == "12: f takes 1 argument"
  expect complaint(["contrast = 1.2.3"]) == "12: 1.2.3 isn't a number"
  expect complaint(["contrast = {"9".repeat(400)}"]).ends_with("9 isn't a number")
  expect complaint(["contrast = if 1 then 2 else 3"]) == "17: expected <, <=, > or >="
  expect complaint(["contrast = if 1 < 2 then 3"]) == "27: expected else"
  expect complaint(["a = 1", "a = 2"]) == "1: the name a is taken"
  expect complaint(["f(x, x) = 1"]) == "6: the name x is taken"
  expect complaint(["2 = 1"]) == "1: expected a name"
  expect complaint(["a = {each("(", "-", "2^").repeat(10_000)}"]).ends_with("nested too deeply")
}

test "a function named contrast isn't a formula" {
  var definitions = Definitions.new(), input = scan.new("contrast(x) = x")
  definitions.read(edit input)
  expect definitions.finish() is none
}
