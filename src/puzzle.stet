// The choice of shades with the colors taken out: each role has numbered options, and each rule
// says which options of two roles go together.

// A scale has at most one shade for each of the 101 tones.
pub const max_options = 101

// For each role, what each of its options costs. The cheapest is first.
pub type Costs = List<Int> where 1 <= it.size <= max_options and it.is_sorted()

pub type Rule {
  pub readonly first: Size,
  pub readonly second: Size,
  pub readonly forward: List<Options>,   // for each option of `first`, those of `second` that fit
  pub readonly backward: List<Options>,  // and the other way around
}

pub fn Rule.new(costs: [Costs], first: Size, second: Size, fits: fn(Int, Int) -> Bool) -> Rule {
  require first != second

  var forward = List.filled(costs[first].size, Options {})
  var backward = List.filled(costs[second].size, Options {})
  for i in 0..forward.size {
    for j in 0..backward.size {
      if fits(i, j) {
        forward[i].add(j)
        backward[j].add(i)
      }
    }
  }

  Rule { first, second, forward, backward }
}

// A set of one role's options. The search copies many of these, so they don't allocate.
pub type Options { low: u64 = 0, high: u64 = 0 }

pub fn Options.all(count: Int) -> Options {
  var options = Options {}
  for option in 0..count { options.add(option) }
  options
}

pub fn Options.empty() -> Options { Options {} }

pub fn Options.only(option: Int) -> Options {
  require 0 <= option < max_options

  if option < 64 { Options { low: 1 << option } } else { Options { high: 1 << (option - 64) } }
}

pub fn Options.add(edit self, option: Int) { self = @union(Options.only(option)) }
pub fn Options.has(self, option: Int) -> Bool { @has_all(Options.only(option)) }
pub fn Options.has_all(self, other: Options) -> Bool { @intersection(other) == other }
pub fn Options.count(self) -> Int { @low.count_ones() + @high.count_ones() }

pub fn Options.union(self, other: Options) -> Options {
  Options { low: @low | other.low, high: @high | other.high }
}

pub fn Options.intersection(self, other: Options) -> Options {
  Options { low: @low & other.low, high: @high & other.high }
}

pub fn Options.cheapest(self) -> Int? {
  if @low != 0 { return @low.trailing_zeros() }
  if @high != 0 { 64 + @high.trailing_zeros() } else { none }
}

// A loop visits the options from the cheapest on.
pub Options is Iterator {
  fn next(edit self) -> Int? {
    option = try @cheapest()
    if @low != 0 { @low &= @low - 1 } else { @high &= @high - 1 }
    option
  }
}

pub Options is Equal

type SomeOption = Int where 0 <= it < max_options

test "Options agree with a Set" (left: List<SomeOption>, right: List<SomeOption>) {
  var a = Options.empty(), b = Options.empty()
  for option in left { a.add(option) }
  for option in right { b.add(option) }

  expect a.count() == Set.of(left).size
  expect a.has_all(b) == Set.of(left).has_all(Set.of(right))
  expect a.union(b).list() == Set.of(left + right).keys().sorted()
  expect a.intersection(b).list() == Set.of(left).intersection(Set.of(right)).keys().sorted()
}
