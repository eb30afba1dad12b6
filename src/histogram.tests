test "each count gets the span between two edges" {
  expect buckets_of([0, 10], [1, 2, 3]) == [
    Bucket { span: Span { above: before_zero, up_to: 0 }, count: 1 },
    Bucket { span: Span { above: 0, up_to: 10 }, count: 2 },
    Bucket { span: Span { above: 10, up_to: endless }, count: 3 },
  ]
}

test "there has to be one more count than edges" {
  expect buckets_of([10], each([], [1], [1, 2, 3])) is none
}

test "edges rise, and aren't negative" {
  expect are_edges([]) and are_edges([0, 1])
  expect not are_edges([5, 5]) and not are_edges([5, 4]) and not are_edges([-1, 4])
}

test "a bucket that straddles a time is possibly within it, but not surely" {
  buckets = buckets_of([10, 20], [1, 2, 4]) else panic("the sizes match")
  expect total(buckets) == 7
  expect surely_within(buckets, 15) == 1 and possibly_within(buckets, 15) == 3
  expect surely_within(buckets, 20) == 3 and possibly_within(buckets, 20) == 3
}

test "the gap around a time is between its nearest edges" {
  expect gap_around([10, 20, 50], 25) == 30 and gap_around([10, 20, 50], 20) == 0
  expect gap_around([10], 5) == 11 and gap_around([10], 15) == endless - 10
}
