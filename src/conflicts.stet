// Explains why a puzzle has no answer.
import ./puzzle { Costs, Rule }
import ./solver

// Returns sets of rules that can't be met together, as positions in `rules`. No two sets overlap.
// Unless the effort runs out, each set needs every one of its rules to be a conflict, and the rules
// outside them can all be met.
pub fn find(costs: [Costs], rules: [Rule], effort: Size) -> List<List<Int>> {
  // A rule that nothing can meet is a conflict by itself, which takes no search to see.
  var conflicts = List<List<Int>>(), rest = List<Int>()
  for at, rule in rules {
    is_hopeless = rule.forward.all(fitting => fitting.is_empty())
    if is_hopeless { conflicts.push([at]) } else { rest.push(at) }
  }

  while is_impossible(costs, rules, rest, effort) {
    conflict = shrink(rest, chosen => is_impossible(costs, rules, chosen, effort))
    rest.retain(at => not conflict.has(at))
    conflicts.push(conflict)
  }

  conflicts.sorted()
}

fn is_impossible(costs: [Costs], rules: [Rule], chosen: [Int], effort: Size) -> Bool {
  solver.any_answer(costs, chosen.map(at => rules[at]), effort) == :impossible
}

// Drops all the rules that a conflict doesn't need. It tries long runs of them first, since a
// conflict is usually a few rules among many.
fn shrink(conflict: [Int], is_conflict: fn([Int]) -> Bool) -> List<Int> {
  var kept = copy conflict, run = conflict.size
  while run > 1 {
    run = run.ceil_div(2)
    var start = 0
    while start < kept.size {
      fewer = kept[..start] + kept[min(start + run, kept.size)..]
      if is_conflict(fewer) { kept = fewer } else { start += run }
    }
  }

  kept
}
