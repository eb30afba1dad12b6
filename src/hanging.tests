import ./fleet { group }

test "a group is hurried if more than one timeout is left, and less than two and a half" {
  (time_left, expected) = each((2s, false), (2001ms, true), (4999ms, true), (5s, false))
  expect is_hurried(group(:a, "x y"), time_left, timeout: 2s) == expected
  expect not is_hurried(group(:a, "x"), time_left, timeout: 2s)
}

test "only a group that fails after a whole timeout has hung" {
  note_if_hung(group(:a, "x y"), :failed("quickly"), took: 1999ms, timeout: 2s)
  note_if_hung(group(:a, "x"), :failed("slowly"), took: 4s, timeout: 2s)
  expect not has_overdue(:a, time_left: 0s, time_limit: 10s)
}

test "a hung group's clusters are overdue from half time, on its monitor, until they're taken" {
  note_if_hung(group(:a, "x y"), :failed("slowly"), took: 2s, timeout: 2s)
  expect take_overdue(:a, time_left: 5001ms, time_limit: 10s).is_empty()
  expect take_overdue(:b, time_left: 5s, time_limit: 10s).is_empty()
  expect take_overdue(:a, time_left: 5s, time_limit: 10s)
    == [Overdue { monitor: :a, cluster: "x" }, Overdue { monitor: :a, cluster: "y" }]
  expect not has_overdue(:a, time_left: 5s, time_limit: 10s)
}
