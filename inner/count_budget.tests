test "the default limit allows 2 GB, as a lower one does, and a higher one allows more" {
  (limit, bytes) = each(
    (0, 2_000_000_000),
    (default_limit, 2_000_000_000),
    (3 * default_limit, 6_000_000_000),
    (Int.max_value(), Int.max_value() / 500),
  )

  CountBudget.new(limit).check_room(bytes)
  expect CountBudget.new(limit).check_room(bytes + 1) fails OutOfReach { limit }
  CountBudget.new(none).check_room(bytes + 1)
}
