// Small random puzzles, and a model that solves one by trying everything.
import random
import ./puzzle { Costs, Rule }

// Here a rule is a plain list of the pairs of options that it forbids.
pub data PlainRule { first: Size, second: Size, forbidden: List<(Int, Int)> }
pub data Sample { costs: List<Costs>, plain_rules: List<PlainRule> }

pub fn random_sample(seed: u64, max_roles: Int = 9) -> Sample {
  var rng = random.new(seed)
  costs: List<Costs> = List.filled_by(2 + rng.below(max_roles - 1), _ => {
    List.filled_by(min(1 + rng.below(10), 4), _ => rng.below(20)).sorted()
  })

  tightness = 2 + rng.below(3)
  plain_rules = List.filled_by(rng.below(3 * costs.size), _ => {
    first = rng.below(costs.size)
    second = (first + 1 + rng.below(costs.size - 1)) % costs.size
    forbidden = List.filled_by(16, at => (at / 4, at % 4)).filter(_ => rng.below(10) < tightness)
    PlainRule { first, second, forbidden }
  })

  Sample { costs, plain_rules }
}

// Every role has to differ from every other, which takes much backtracking to rule out.
pub fn all_different(role_count: Size, option_count: Size) -> Sample {
  var plain_rules = List<PlainRule>()
  for first in 0..role_count {
    for second in 0..first {
      forbidden = List.filled_by(option_count, option => (option, option))
      plain_rules.push(PlainRule { first, second, forbidden })
    }
  }

  row: Costs = List.filled_by(option_count, option => option)
  Sample { costs: List.filled(role_count, row), plain_rules }
}

pub fn Sample.rules(self) -> List<Rule> {
  @plain_rules.map(plain => {
    var rule = Rule.new(@costs, plain.first, plain.second)
    for i in 0..@costs[plain.first].size {
      for j in 0..@costs[plain.second].size {
        if not plain.forbidden.has((i, j)) { rule.allow(i, j) }
      }
    }

    rule
  })
}

pub fn Sample.every_answer(self) -> List<List<Int>> {
  var choices: List<List<Int>> = [[]]
  for role, row in @costs {
    due = @plain_rules.filter(rule => max(rule.first, rule.second) == role)
    choices = choices
      .flat_map(start => List.filled_by(row.size, option => start + [option]))
      .filter(
        picks => due.all(rule => not rule.forbidden.has((picks[rule.first], picks[rule.second])))
      )
  }

  choices
}

pub fn Sample.cost_of(self, picks: [Int]) -> Int {
  List.filled_by(picks.size, role => @costs[role][picks[role]]).sum()
}
