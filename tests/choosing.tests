// Which paths are chosen and in what order, without joining first or a cutoff.

import ./helpers/cases { Family, Weighting }
import ./helpers/model { checked_answer }

test "answers on small graphs agree with the model" {
  set_time_limit(120s)
  weighting = each(Weighting.all)
  for seed in 0..2000 { _ = checked_answer(Family.small.case(seed, weighting)) }
}

test "answers with long paths agree with the model" {
  set_time_limit(120s)
  weighting = each(Weighting.all)
  answers = List.filled_by(100, seed => checked_answer(Family.long.case(seed, weighting)))

  // These show that the cases still reach what they're meant to.
  expect answers.count(answer => answer.paths.any(path => path.nodes.size >= 40)) >= 10
  gaps = answers.flat_map(answer => answer.gaps)
  expect gaps.any(gap => gap.reason is :too_long(needed) and needed >= 40)
  expect gaps.any(gap => gap.reason is :crowded_out) and gaps.any(gap => gap.reason is :unconnected)
}

test "answers that take many rounds agree with the model" {
  set_time_limit(120s)
  weighting = each(Weighting.all)
  answers = List.filled_by(20, seed => checked_answer(Family.wide.case(seed, weighting)))
  expect answers.count(answer => answer.paths.size >= 25) >= 5
}

test "answers whose paths overlap agree with the model" {
  set_time_limit(120s)
  weighting = each(Weighting.all)
  answers = List.filled_by(30, seed => checked_answer(Family.ladder.case(seed, weighting)))
  expect answers.count(answer => answer.paths.size >= 5) >= 5
}

test "answers whose paths go out and back along a row agree with the model" {
  set_time_limit(120s)
  weighting = each(Weighting.all)
  for seed in 0..150 { _ = checked_answer(Family.row.case(seed, weighting)) }
}

// `stet test --for 5m` tries new seeds here.
test "answers agree with the model for any seed" (seed: Int, weighting: Weighting) {
  set_time_limit(120s)
  _ = checked_answer(Family.small.case(seed, weighting))
  _ = checked_answer(Family.long.case(seed, weighting))
  _ = checked_answer(Family.row.case(seed, weighting))
}
