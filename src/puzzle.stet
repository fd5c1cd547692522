// The choice of shades with the colors taken out: each role has numbered options, and each rule
// says which options of two roles go together. A list with one option for each role is `picks`.

// A scale has at most one shade for each of the 101 tones.
pub const max_options = 101

// For each role, what each of its options costs. The cheapest is first.
pub type Costs = List<Int> where 1 <= it.size <= max_options and it.is_sorted()

pub type Rule {
  pub readonly first: Size,
  pub readonly second: Size,
  pub readonly forward: List<OptionSet>,   // for each option of `first`, those of `second` that fit
  pub readonly backward: List<OptionSet>,  // and the other way around
}

// Returns a rule that doesn't allow anything yet.
pub fn Rule.new(costs: [Costs], first: Size, second: Size) -> Rule {
  require first != second

  forward = List.filled(costs[first].size, OptionSet {})
  backward = List.filled(costs[second].size, OptionSet {})
  Rule { first, second, forward, backward }
}

pub spec fn Rule.allows(self, i: Int, j: Int) -> Bool {
  fit(@forward, i, j) and fit(@backward, j, i)
}

pub spec fn fit(side: [OptionSet], own: Int, other: Int) -> Bool {
  0 <= own < side.size and side[own].holds(other)
}

pub spec fn is_answer(picks: [Int], costs: [Costs], rules: [Rule]) -> Bool {
  is_choice(picks, costs) and every rule in rules { rule.is_met_by(picks) }
}

// Says that each role has one of its own options.
pub spec fn is_choice(picks: [Int], costs: [Costs]) -> Bool {
  picks.size == costs.size and every role, pick in picks { 0 <= pick < costs[role].size }
}

// Says that each role has its cheapest option.
pub spec fn are_cheapest(picks: [Int]) -> Bool {
  every pick in picks { pick == 0 }
}

pub spec fn Rule.is_met_by(self, picks: [Int]) -> Bool {
  @first < picks.size and @second < picks.size and @allows(picks[@first], picks[@second])
}

// Lets option `i` of the first role go with option `j` of the second.
pub fn Rule.allow(edit self, i: Int, j: Int) {
  claim @allows(i, j)
  claim every a: Int {
    every b: Int {
      if (old self).allows(a, b) { @allows(a, b) }
    }
  }

  @forward[i].add(j)
  @backward[j].add(i)
}

// A set of one role's options. The search copies many of these, so they don't allocate.
pub type OptionSet { low: u64 = 0, high: u64 = 0 }

pub spec fn OptionSet.holds(self, option: Int) -> Bool {
  opaque

  if option < 0 or option >= 128 { return false }
  if option < 64 { ((@low >> option) & 1) == 1 } else { ((@high >> (option - 64)) & 1) == 1 }
}

pub fn OptionSet.all(count: Int) -> OptionSet {
  require 0 <= count <= max_options
  claim every option: Int { result.holds(option) == (0 <= option < count) }

  if count < 64 { return OptionSet { low: (1 << count) - 1 } }
  OptionSet { low: u64.max_value(), high: (1 << (count - 64)) - 1 }
}

pub fn OptionSet.empty() -> OptionSet { OptionSet {} }

pub fn OptionSet.only(option: Int) -> OptionSet {
  require 0 <= option < max_options
  claim every other: Int { result.holds(other) == (other == option) }

  if option < 64 { OptionSet { low: 1 << option } } else { OptionSet { high: 1 << (option - 64) } }
}

pub fn OptionSet.add(edit self, option: Int) {
  claim every other: Int {
    @holds(other) == (other == option or (old self).holds(other))
  }

  self = @union(OptionSet.only(option))
}

pub fn OptionSet.has(self, option: Int) -> Bool {
  claim result == @holds(option)

  @has_all(OptionSet.only(option))
}

pub fn OptionSet.is_empty(self) -> Bool {
  claim if result {
    every option: Int { not @holds(option) }
  }

  @low == 0 and @high == 0
}

pub fn OptionSet.has_all(self, other: OptionSet) -> Bool { @intersection(other) == other }
pub fn OptionSet.count(self) -> Int { @low.count_ones() + @high.count_ones() }

pub fn OptionSet.union(self, other: OptionSet) -> OptionSet {
  claim every option: Int {
    result.holds(option) == (@holds(option) or other.holds(option))
  }

  OptionSet { low: @low | other.low, high: @high | other.high }
}

pub fn OptionSet.intersection(self, other: OptionSet) -> OptionSet {
  claim every option: Int {
    result.holds(option) == (@holds(option) and other.holds(option))
  }

  OptionSet { low: @low & other.low, high: @high & other.high }
}

pub fn OptionSet.cheapest(self) -> Int? {
  claim if result is some(least) { @holds(least) }
  claim every option: Int {
    if @holds(option) { result is some(least) and least <= option }
  }

  if @low != 0 { return @low.trailing_zeros() }
  if @high != 0 { 64 + @high.trailing_zeros() } else { none }
}

// A loop visits the options from the cheapest on.
pub OptionSet is Iterator {
  fn next(edit self) -> Int? {
    claim every option: Int {
      (old self).holds(option) == (result == option or @holds(option))
    }

    claim if result is none {
      every option: Int { not @holds(option) }
    }

    option = try @cheapest()
    if @low != 0 { @low &= @low - 1 } else { @high &= @high - 1 }
    option
  }
}

pub OptionSet is Equal

type SomeOption = Int where 0 <= it < max_options

test "an OptionSet agrees with a Set" (left: List<SomeOption>, right: List<SomeOption>) {
  var a = OptionSet.empty(), b = OptionSet.empty()
  for option in left { a.add(option) }
  for option in right { b.add(option) }

  expect a.is_empty() == left.is_empty()
  expect a.count() == Set.of(left).size
  expect a.has_all(b) == Set.of(left).has_all(Set.of(right))
  expect a.union(b).list() == Set.of(left + right).keys().sorted()
  expect a.intersection(b).list() == Set.of(left).intersection(Set.of(right)).keys().sorted()
}
