import ./histogram { Count, Edges }

fn buckets(edges: Edges, counts: [Count]) -> List<Bucket> {
  histogram.buckets_of(edges, counts) else panic("the sizes match")
}

test "the range of one histogram is the bucket that has the rank" {
  expect range(buckets([10, 20], [99, 1, 0]), 99) == Span { above: before_zero, up_to: 10 }
  expect range(buckets([10, 20], [98, 2, 0]), 99) == Span { above: 10, up_to: 20 }
  expect range(buckets([10, 20], [99, 0, 1]), 99.001) == Span { above: 20, up_to: endless }
}

test "each end of the range can come from a different histogram" {
  both = buckets([100, 300], [90, 10, 0]) + buckets([200, 400], [90, 10, 0])
  expect range(both, 95) == Span { above: 100, up_to: 300 }
  expect range(both, 99) == Span { above: 200, up_to: 400 }
}

test "a small slow cluster isn't averaged with a large fast one" {
  both = buckets([10], [10_000, 0]) + buckets([1000, 2000], [0, 10, 0])
  expect range(both, 99) == Span { above: before_zero, up_to: 10 }
}

test "no requests have no percentile" {
  expect range([], 99) is none and range(buckets([10], [0, 0]), 99) is none
}

test "the largest counts don't overflow" {
  most = Int.max_value()
  expect range(buckets([10, 20], [most, most, most]), 50) == Span { above: 10, up_to: 20 }
}

test "a target at either end of the range is settled, and one inside it isn't" {
  span = Span { above: 200, up_to: 250 }
  expect verdict(span, 250) == :met and verdict(span, 200) == :missed
  expect verdict(span, each(201, 249)) == :undecided
}

data Sample { times: List<u8>, edges: List<u8> }

test "the percentile of the sorted times is in the range" (
  samples: List<Sample>,
  percent: Percent,
) {
  var all = List<Bucket>(), times = List<Int>()
  for sample in samples {
    edges = Set.of(sample.edges).map(edge => Micros(edge)).sorted()
    var counts = List.filled(edges.size + 1, Count(0))
    for time in sample.times {
      counts[edges.count(edge => edge < time)] += 1
      times.push(time)
    }

    all.append(buckets(edges, counts))
  }

  if times.is_empty() { return }
  times.sort()
  actual = times[(times.size * percent.units).ceil_div(100_000) - 1]
  expect range(all, percent) is some(span) and span.above < actual <= span.up_to
}
