import ./samples { cover_of, names, part }

test "histograms of different clusters add up" {
  both = cover_of([part("x y", [10], [1, 2]), part("z", [20], [4, 8], :b)])
  expect both.clusters == names("x y z") and histogram.total(both.buckets()) == 15
}

test "histograms that share a cluster are refused, whichever monitors they're from" {
  expect Cover.of([part("x y", [], [1]), part("w", [], [1]), part("y z", [], [1], each(:a, :b))])
    is none
}

test "a part is replaced only by pieces that make up all of it" {
  (x, y, z) = (part("x", [], [1]), part("y", [], [1]), part("z", [], [1]))
  (first, second) = (part("x y", [], [2]), part("w z", [], [2]))
  expect cover_of([first, second]).replacing([[x, y], [z]]).parts == [x, y, second]
}
