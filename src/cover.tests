import ./samples { cover_of, names, part }

test "histograms of different clusters add up" {
  both = cover_of([part("x y", [10], [1, 2]), part("z", [20], [4, 8], :b)])
  expect both.clusters == names("x y z") and histogram.total(both.buckets()) == 15
}

test "histograms that share a cluster are refused, whichever monitors they're from" {
  expect Cover.of([part("x y", [], [1]), part("w", [], [1]), part("y z", [], [1], each(:a, :b))])
    is none
}
