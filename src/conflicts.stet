// Explains why a puzzle has no answer.
import ./puzzle { Costs, Rule, is_answer, is_choice }
import ./solver

// Says that no choice of options meets all the rules at these positions.
pub spec fn is_conflict(costs: [Costs], rules: [Rule], chosen: [Int]) -> Bool {
  (every at in chosen { 0 <= at < rules.size }) and every picks: List<Int> {
    if is_choice(picks, costs) {
      any at in chosen { not rules[at].is_met_by(picks) }
    }
  }
}

// Returns sets of rules that can't be met together, as positions in `rules`. No two sets overlap.
// Unless the effort runs out, each set needs every one of its rules to be a conflict, and the rules
// outside them can all be met.
pub fn find(costs: [Costs], rules: [Rule], effort: Size) -> List<List<Int>> {
  claim every conflict in result { is_conflict(costs, rules, conflict) }
  claim if solver.any_answer(costs, rules, effort) returns :impossible { not result.is_empty() }

  // A rule that nothing can meet is a conflict by itself, which takes no search to see.
  var conflicts = List<List<Int>>(), rest = List<Int>()
  for at, rule in rules {
    invariant every conflict in conflicts { is_conflict(costs, rules, conflict) }
    invariant if conflicts.is_empty() { rest == range_list(0, at) }

    is_hopeless = rule.forward.all(fitting => fitting.is_empty())
    if is_hopeless { conflicts.push([at]) } else { rest.push(at) }
  }

  while is_impossible(costs, rules, rest, effort) {
    invariant every conflict in conflicts { is_conflict(costs, rules, conflict) }
    invariant if conflicts.is_empty() { identical(rest.map(at => rules[at])[..], rules) }

    conflict = shrink(costs, rules, rest, effort)
    rest.retain(at => not conflict.has(at))
    conflicts.push(conflict)
  }

  conflicts.sorted()
}

fn is_impossible(costs: [Costs], rules: [Rule], chosen: [Int], effort: Size) -> Bool {
  claim if result { is_conflict(costs, rules, chosen) }

  solver.any_answer(costs, chosen.map(at => rules[at]), effort) == :impossible
}

// Drops all the rules that a conflict doesn't need. It tries long runs of them first, since a
// conflict is usually a few rules among many.
fn shrink(costs: [Costs], rules: [Rule], conflict: [Int], effort: Size) -> List<Int> {
  proved require is_conflict(costs, rules, conflict)
  claim is_conflict(costs, rules, result)

  var kept = copy conflict, run = conflict.size
  while run > 1 {
    run = run.ceil_div(2)
    var start = 0
    while start < kept.size {
      fewer = kept[..start] + kept[min(start + run, kept.size)..]
      if is_impossible(costs, rules, fewer, effort) { kept = fewer } else { start += run }
    }
  }

  kept
}
