import ./sample_puzzles { all_different, random_sample }

const plenty = 1_000_000

test "an answer is found just when trying everything finds one" (seed: u64) {
  sample = random_sample(seed)
  answers = sample.every_answer()
  match any_answer(sample.costs, sample.rules(), plenty) {
    :found(options) => expect answers.has(options)
    :impossible => expect answers.is_empty()
    :undecided => panic("a small puzzle took too much effort")
  }
}

test "a search that runs out of effort doesn't call the puzzle impossible" {
  sample = all_different(5, 4)
  expect any_answer(sample.costs, sample.rules(), 3) == :undecided
  expect any_answer(sample.costs, sample.rules(), plenty) == :impossible
}
