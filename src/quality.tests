import ./fixtures { usual }

fn verdict_on(counts: [Count]) -> Verdict { judge(usual, counts, false).verdict }

fn repeated(times: Size, count: Count) -> List<Count> { List.filled(times, count) }

test "a geometric mean at the limit passes, and the least bit over fails" {
  expect verdict_on(repeated(each(3..=30), 14)) == :passing
  expect verdict_on([7, 14, 28]) == :passing
  expect verdict_on(repeated(29, 14) + repeated(1, 14.1)) == :failing
}

test "one high count in ten passes, and one in nine fails" {
  expect verdict_on(repeated(9, 2) + repeated(1, 43.1)) == :passing
  expect verdict_on(repeated(8, 2) + repeated(1, 43.1)) == :failing
  expect verdict_on([2, 2, 43]) == :passing
}

test "a zero doesn't hide the other counts" {
  expect verdict_on(repeated(9, 40) + repeated(1, 0)) == :failing
  expect verdict_on([0, 0, 0]) == :passing
}

test "too few samples can fail, but can't pass" {
  expect verdict_on([]) == :too_few_samples
  expect verdict_on([2, 2]) == :too_few_samples
  expect verdict_on([500]) == :failing
}

test "a failure lasts until there are enough good samples" {
  expect judge(usual, repeated(each(0..3), 2), true).verdict == :failing
  expect judge(usual, [2, 2, 2], true).verdict == :passing
}

test "a finding has the figures behind it" {
  expect judge(usual, [1, 10, 100], false)
    == Finding { verdict: :failing, samples: 3, high_samples: 1, geometric_mean: 10 }
  expect judge(usual, repeated(100, 1_000_000_000), false).geometric_mean == 1_000_000_000
}

type SmallCount = Tenths where 0 <= it <= 60

test "dirtier water never turns a failure into a pass" (
  counts: List<SmallCount>,
  a: SmallCount,
  b: SmallCount,
) {
  others = counts.map(count => Count(count))
  if verdict_on(others + repeated(1, min(a, b))) is :failing {
    expect verdict_on(others + repeated(1, max(a, b))) == :failing
  }
}
