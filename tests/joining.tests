// Joining first: joining, starting over, and the budget that a whole answer needs.

import connect { Explanation }
import ./helpers/cases { Case, Family, Weighting }
import ./helpers/model { all_paths, checked_answer, has_started_over }

test "answers that join first agree with the model" {
  set_time_limit(120s)
  weighting = each(Weighting.all)
  (family, count) =
    each((Family.small, 500), (:sparse, 300), (:long, 50), (:ladder, 10), (:row, 20))
  for seed in 0..count {
    _ = checked_answer(family.case(seed, weighting, join_first: true))
  }
}

// Asks with the smallest budget for a whole answer, where joining is likeliest to start over, and
// with one less and one more. Returns whether the first of those started over.
fn check_tight_budgets(case: Case) -> Bool {
  needed = checked_answer(Case { ..case, budget: 0 }).budget_needed else return false
  expect checked_answer(Case { ..case, budget: needed - 1 }).budget_needed == needed
  expect is_whole(checked_answer(Case { ..case, budget: needed + 1 }))

  tight = Case { ..case, budget: needed }
  answer = checked_answer(tight)
  expect is_whole(answer)
  has_started_over(tight, all_paths(tight), answer)
}

fn is_whole(answer: Explanation) -> Bool { answer.gaps.all(gap => gap.reason is :unconnected) }

test "answers that start over agree with the model" {
  set_time_limit(120s)
  weighting = each(Weighting.all)
  (family, count) = each((Family.sparse, 100), (:rivals, 40))
  started_over = List.filled_by(
    count,
    seed => check_tight_budgets(family.case(seed, weighting, join_first: true)),
  )

  // This shows that the cases still reach what they're meant to.
  expect started_over.count(it_did => it_did) >= 5
}

// `stet test --for 5m` tries new seeds here.
test "answers that join first agree with the model for any seed" (seed: Int, weighting: Weighting) {
  set_time_limit(120s)
  for family in [Family.small, :sparse, :rivals, :long] {
    _ = check_tight_budgets(family.case(seed, weighting, join_first: true))
  }
}
