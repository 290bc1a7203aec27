test is_idle {
  0, 64      => false
  0, 65      => true
  1000, 1000 => false
  1000, 1001 => true
}

test "idle cones get more steps with a wide beam, or while the search is full" {
  spent = Effort { ..Effort(4, 100_000), idle_steps: min_idle_steps }
  expect Effort(4, 100_000).may_idle(is_sampled: true)
    and Effort(4, 100_000).look_ahead() == 100_000
  expect not spent.may_idle(is_sampled: true) and spent.look_ahead() == hurried_look_ahead
  expect spent.may_idle(is_sampled: false)
  expect not Effort { ..spent, idle_steps: min_idle_steps_if_full }.may_idle(is_sampled: false)
  expect Effort { ..Effort(Int.max_value(), 100_000), idle_steps: Int.max_value() }.may_idle(
    is_sampled: true
  )
}
