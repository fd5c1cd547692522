import ./sample_designs { plenty }
import ./sample_puzzles { all_different, random_sample }

test "an answer is found just when trying everything finds one" (seed: u64) {
  sample = random_sample(seed)
  answers = sample.every_answer()
  match any_answer(sample.costs, sample.rules(), plenty) {
    :found(picks) => expect answers.has(picks)
    :impossible => expect answers.is_empty()
    :undecided(_) => panic("a small puzzle took too much effort")
  }
}

test "a search that runs out of effort doesn't call the puzzle impossible" {
  sample = all_different(5, 4)
  expect any_answer(sample.costs, sample.rules(), 3) == :undecided([0, 1, 2, 3, 4])
  expect any_answer(sample.costs, sample.rules(), plenty) == :impossible
}

test "any answer is improved to the cheapest of all" (seed: u64) {
  sample = random_sample(seed)
  answers = sample.every_answer()
  known = answers.last() else return
  improved = improve(sample.costs, sample.rules(), known, plenty)
  expect improved.is_cheapest and answers.has(improved.picks)
  expect sample.cost_of(improved.picks) == answers.map(picks => sample.cost_of(picks)).min()
}

test "at any effort, an answer is only called the cheapest if it is" (seed: u64, effort: u8) {
  sample = random_sample(seed)
  answers = sample.every_answer()
  known = answers.last() else return
  improved = improve(sample.costs, sample.rules(), known, effort % 4)
  expect answers.has(improved.picks)
  expect not improved.is_cheapest
    or sample.cost_of(improved.picks) == answers.map(picks => sample.cost_of(picks)).min()
}

// The first try is nearly always the cheapest, so it takes many puzzles to meet one where it isn't.
test "effort finds what a first try misses, and even without it no role could do better alone" {
  set_time_limit(120s)
  var misses = 0
  for seed in 0..3000 {
    sample = random_sample(u64(seed))
    answers = sample.every_answer()
    known = answers.last() else continue
    hasty = improve(sample.costs, sample.rules(), known, 0)
    expect answers.has(hasty.picks)
    expect sample.cost_of(hasty.picks) <= sample.cost_of(known)

    cheaper = answers.filter(picks => sample.cost_of(picks) < sample.cost_of(hasty.picks))
    if cheaper.is_empty() { continue }
    misses += 1
    expect not hasty.is_cheapest
    for other in cheaper {
      expect List.filled_by(other.size, role => Int(other[role] != hasty.picks[role])).sum() > 1
    }

    thorough = improve(sample.costs, sample.rules(), known, plenty)
    expect sample.cost_of(thorough.picks) == cheaper.map(picks => sample.cost_of(picks)).min()
  }

  expect misses >= 10
}

test "polishing gives each role the cheapest option that its neighbors leave it" {
  sample = all_different(3, 5)
  rules = sample.rules()
  var picks: List<Int> = [2, 4, 3]
  Search.new(sample.costs, rules, 0).polish(edit picks)
  expect picks == [0, 1, 2]
}
