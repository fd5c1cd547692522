import ./sample_puzzles { Sample, all_different, random_sample }

fn can_meet(sample: Sample, chosen: [Int]) -> Bool {
  part = Sample { costs: sample.costs, plain_rules: chosen.map(at => sample.plain_rules[at]) }
  not part.every_answer().is_empty()
}

test "each conflict is real and has no innocent rule, and none is left out" (seed: u64) {
  set_time_limit(120s)
  sample = random_sample(seed, max_roles: 6)
  var rest = List.filled_by(sample.plain_rules.size, at => at)
  for conflict in find(sample.costs, sample.rules(), 1_000_000).conflicts {
    expect not can_meet(sample, conflict)
    for spared in conflict {
      expect can_meet(sample, conflict.filter(at => at != spared))
      expect rest.has(spared)
      rest.retain(at => at != spared)
    }
  }

  expect can_meet(sample, rest)
}

test "four roles that compete for three options are one conflict" {
  sample = all_different(4, 3)
  expect find(sample.costs, sample.rules(), 1_000_000).conflicts == [[0, 1, 2, 3, 4, 5]]
}
