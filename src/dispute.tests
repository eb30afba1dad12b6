import ./histogram { Count }
import ./samples { cover_of, part }
import ./slow_tail { Suspect }

fn ranking() -> Ranking {
  top = [
    Suspect { clusters: ["w"], slow: SlowCount { at_least: 10, at_most: 20 } },
    Suspect { clusters: ["x", "y"], slow: SlowCount { at_least: 5, at_most: 7 } },
  ]
  Ranking { top, others_at_most: 3, cover: cover_of([]) }
}

fn with_slow(clusters: Str, slow: Count) -> Part { part(clusters, [10], [100, slow]) }

table Allowance | clusters: Str | least: Int | most: Int {
  listed        | "w"           | 10         | 20
  together      | "x y"         | 5          | 7
  half_an_entry | "x"           | 0          | 7
  unlisted      | "u v"         | 0          | 6
  mixed         | "v w x y"     | 15         | 30
}

test "a histogram is in dispute exactly when its slow requests don't fit the list" {
  (case, slow) = (each(Allowance.all), each(0..32))
  disputes = find_all(ranking(), [with_slow(case.clusters, slow)], 10)
  expect disputes.is_empty() == (case.least <= slow <= case.most)
}

test "the histograms that are furthest from the list come first" {
  received = [with_slow("w", 21), with_slow("x y", 0), with_slow("v", 100)]
  expect find_all(ranking(), received, 10).map(dispute => (dispute.group.name, dispute.margin))
    == [("v", 97), ("x y", 5), ("w", 1)]
}
