import ./sample_designs { plenty }
import ./sample_puzzles { Sample, all_different, random_sample }

fn can_meet(sample: Sample, chosen: [Int]) -> Bool {
  part = Sample { costs: sample.costs, plain_rules: chosen.map(at => sample.plain_rules[at]) }
  not part.every_answer().is_empty()
}

test "each conflict is real and has no innocent rule, and none is left out" (seed: u64) {
  set_time_limit(120s)
  sample = random_sample(seed, max_roles: 6)
  var rest = List.filled_by(sample.plain_rules.size, at => at)
  for conflict in solve_or_explain(sample.costs, sample.rules(), plenty).found.conflicts {
    expect conflict.is_minimal and not can_meet(sample, conflict.rules)
    for spared in conflict.rules {
      expect can_meet(sample, conflict.rules.filter(at => at != spared))
      expect rest.has(spared)
      rest.retain(at => at != spared)
    }
  }

  expect can_meet(sample, rest)
}

test "four roles that compete for three options are one conflict" {
  sample = all_different(4, 3)
  expect solve_or_explain(sample.costs, sample.rules(), plenty).found.conflicts
    == [Conflict { rules: [0, 1, 2, 3, 4, 5], is_minimal: true }]
}
