test "no attempt meets a commission in fewer flips than its par" {
  set_time_limit(120s)
  commission = Commission.all[each(0..12)]
  expect takes_at_least(commission, commission.par)
}

expect not takes_at_least(:first, 3) and not takes_at_least(:fourth, 4)
