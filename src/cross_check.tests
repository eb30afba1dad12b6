import ./fleet { set_bits }
import ./histogram { Count }
import ./samples { part }

fn requests_in(cover: Cover) -> i128 { total(cover.buckets()) }

fn fullest_within(parts: [Part], effort: Int = max_effort) -> Cover {
  heaviest(parts, each_part => total(each_part.buckets), effort)
}

test "each witness takes every cluster from the histogram that suits it best" {
  (slow_x, fast_x) = (part("x", [10], [0, 5]), part("x", [10], [9, 0], :b))
  (slow_y, fast_y) = (part("y", [10], [0, 9], :b), part("y", [10], [5, 0]))
  expect witnesses([slow_x, fast_x, slow_y, fast_y], 10).map(cover => cover.parts)
    == [[fast_x, slow_y], [slow_x, slow_y], [fast_x, fast_y]]
}

test "a request whose bucket has the target inside it is neither slow nor fast for sure" {
  (vague, sharp) = (part("x", [5, 20], [0, 9, 0]), part("x", [10], [1, 1], :b))
  expect witnesses([vague, sharp], 10).map(cover => cover.parts) == [[vague], [sharp], [sharp]]
}

test "a group that's swapped out leaves all its clusters free" {
  parts = [part("a b", [], [5]), part("b c d", [], [6]), part("a e f g", [], [1])]
  expect fullest_within(parts, effort: each(0, max_effort)).parts == parts[1..]
}

// The most requests of any of the parts that don't overlap, found by trying every choice.
fn most_requests(parts: [Part]) -> i128 {
  first = parts.first() else return 0
  apart = parts[1..].filter(other => not other.group.clusters.has_any(first.group.clusters))
  max(most_requests(parts[1..]), total(first.buckets) + most_requests(apart))
}

const nested: List<Text> = ["a b c d e", "a b c", "a b", "d e", "a", "b", "c", "d", "e"]

type Nested = Int where 0 <= it < 9
type Received = List<(Nested, u8)> where it.size <= 12

test "among groups that nest, the heaviest cover is found with any effort" (
  received: Received,
  effort: u8,
) {
  parts = received.map(((which, count)) => part(nested[which], [], [count]))
  expect requests_in(fullest_within(parts, effort)) == most_requests(parts)
}

type Members = Int where 0 < it < 64
type Tangled = List<(Members, u8)> where it.size <= 12

test "however the groups overlap, no cover is heavier than the one that's found" (
  received: Tangled,
) {
  parts = received.map(((members, count)) => {
    part(set_bits(members).map(number => "c{number}").join(" "), [], [count])
  })

  expect requests_in(fullest_within(parts)) == most_requests(parts)
}

test "a tangle that's too large to search still gets a cover, as heavy as the clusters' own" {
  own = List.filled_by(60, i => part("c{i}", [], [2]))
  pairs = List.filled_by(59, i => part("c{i} c{i + 1}", [], [Count(3 + i % 3)]))
  expect 120 <= requests_in(fullest_within(own + pairs, effort: 5000)) <= 150
}
