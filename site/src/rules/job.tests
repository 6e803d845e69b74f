import ./block { Block, Percent, example }

fn advised(peak_percent: Percent) -> Closure {
  assess(Survey(Block { ..example(), peak_percent }), 0)
}

test "cut-off floors are worst, by their residents, then no option fitting, then queues and waits" {
  from_best = [
    advised(10),
    advised(35),
    advised(60),
    advised(100),
    :no_fit,
    :cut_off([1, 2, 3], 3),
    :cut_off([9], 4),
  ]

  for i in 1..from_best.size {
    expect worst_of([from_best[i - 1], from_best[i]]) == [1]
    expect worst_of([from_best[i], from_best[i - 1]]) == [0]
  }
}

test "all that tie for worst are marked, and none is if they all tie" {
  expect worst_of([advised(10), advised(35), advised(35)]) == [1, 2]
  expect worst_of([:cut_off([1], 5), :cut_off([2], 5)]) == []
  expect worst_of([:no_fit, :no_fit]) == []
}
