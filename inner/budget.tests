test "the default limit allows 2 GB, as a lower one does, and a higher one allows more" {
  (limit, bytes) = each(
    (0, 2_000_000_000),
    (default_limit, 2_000_000_000),
    (3 * default_limit, 6_000_000_000),
    (Int.max_value(), Int.max_value() / 500),
  )

  Budget.new(limit).hold(bytes)
  expect Budget.new(limit).hold(bytes + 1) fails OutOfReach { limit }
  Budget.new(none).hold(bytes + 1)
}
