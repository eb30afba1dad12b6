import ./counting
import ./fleet { Fleet, Sketch, Tick, group, labels }
import ./monitors { Monitors }
import ./samples { part }

// Three regions of two clusters each. A request of 20 is slow.
fn regions() -> Fleet {
  slow: [(Text, Size)] = [("a", 1), ("b", 50), ("c", 30), ("d", 0), ("e", 2), ("f", 3)]
  Fleet {
    times: Map.of(slow, ((name, count)) => (name, List.filled(count, 20) + [1])),
    groups: ["a b c d e f", "a b", "c d", "e f", "a", "b", "c", "d", "e", "f"].map(
      clusters => group(:a, clusters, [10])
    ),
  }
}

fn rank_in(edit fleet: Fleet, target: Micros, places: Places) -> (Cover, Ranking) {
  var survey = Survey.new(fleet.groups, target)
  with Monitors = edit fleet {
    first = counting.first_cover(edit survey)
    (first, rank(edit survey, first, places))
  }
}

fn exactly(clusters: List<Text>, count: Int) -> Suspect {
  Suspect { clusters, slow: SlowCount { at_least: count, at_most: count } }
}

test "it finds the slowest clusters, and doesn't look into a group that can't have one" {
  var fleet = regions()
  (_, ranking) = rank_in(edit fleet, 10, 1)
  expect ranking.top == [exactly(["b"], 50)] and ranking.others_at_most == 30
  expect not fleet.asked.has("e on A")
}

test "a cluster with no slow requests isn't listed" {
  var fleet = regions()
  expect rank_in(edit fleet, 10, 9).1.top.map(suspect => suspect.clusters[0])
    == ["b", "c", "f", "e", "a"]
}

test "a cluster whose own histogram fails gets what's left of its group" {
  var fleet = regions()
  fleet.broken.add("b on A")
  expect rank_in(edit fleet, 10, 1).1.top == [exactly(["b"], 50)]
}

test "clusters that can't be told apart are listed together" {
  var fleet = regions()
  fleet.broken.extend(["a on A", "b on A"])
  expect rank_in(edit fleet, 10, 1).1.top == [exactly(["a", "b"], 51)]
}

test "a cluster's slow requests are counted by whichever monitor can tell that they're slow" {
  // A's edges are closer around the target, but only B's show which side of it x's requests are on.
  var fleet = Fleet {
    times: Map.of_pairs([("x", List.filled(5000, 12)), ("y", List.filled(5, 12))]),
    groups: [group(:a, "x", [8, 13]), group(:a, "y", [10]), group(:b, "x", [11, 30])],
  }

  ranking = rank_in(edit fleet, 10, 1).1
  expect ranking.top == [exactly(["x"], 5000)] and ranking.others_at_most == 5
}

test "the other monitor isn't asked about a cluster that can't earn a place" {
  var fleet = Fleet {
    times: Map.of_pairs([("x", List.filled(5, 12)), ("y", List.filled(5, 12))]),
    groups: [group(:a, "x", [8, 13]), group(:a, "y", [10]), group(:b, "x", [11, 30])],
  }

  expect rank_in(edit fleet, 10, 1).1.top == [exactly(["y"], 5)] and not fleet.asked.has("x on B")
}

test "a sharper histogram that has lost a cluster's slow requests doesn't clear it" {
  var fleet = Fleet {
    times: Map.of_pairs([("x", [1] + List.filled(50, 12))]),
    groups: [group(:a, "x", [8, 13]), group(:b, "x", [11, 30])],
    flaws: Map.of_pairs([("x on B", :loses_from(12))]),
  }

  expect rank_in(edit fleet, 10, 1).1.top
    == [Suspect { clusters: ["x"], slow: SlowCount { at_least: 0, at_most: 50 } }]
}

test "counts of one cluster narrow each other, unless no number fits them all" {
  (low, high) = (SlowCount { at_least: 1, at_most: 5 }, SlowCount { at_least: 5, at_most: 9 })
  expect combined([low, high]) == SlowCount { at_least: 5, at_most: 5 }
  expect combined([low, SlowCount { at_least: 6, at_most: 7 }, high])
    == SlowCount { at_least: 1, at_most: 9 }
}

test "pieces that have more slow requests than their group don't clear the rest of it" {
  whole = Lead { part: part("x y", [10], [0, 5]), slow: SlowCount { at_least: 5, at_most: 5 } }
  expect remainder(whole, [part("x", [10], [0, 9])], 10)
    == Suspect { clusters: ["y"], slow: SlowCount { at_least: 0, at_most: 5 } }
}

test "clusters are in order of the slow requests they surely had, and then those they may have" {
  var fleet = Fleet {
    times: Map.of_pairs([("a", List.filled(99, 7) + [21]), ("b", [21, 21]), ("c", [7, 21, 21])]),
    groups: ["a", "b", "c"].map(cluster => group(:a, cluster, [5, 20])),
  }

  expect rank_in(edit fleet, 10, 3).1.top.map(suspect => suspect.clusters[0]) == ["c", "b", "a"]
}

type FewPlaces = Int where 1 <= it <= 4

fn really_slow(fleet: Fleet, clusters: [Text], target: Micros) -> Int {
  fleet.times_of(Set.of(clusters)).count(time => time > target)
}

test "every cluster's real number of slow requests is within what's said of it" (
  sketch: Sketch,
  is_healthy: Bool,
  target: Tick,
  places: FewPlaces,
) {
  var fleet = sketch.fleet(is_healthy)
  (first, ranking) = rank_in(edit fleet, target, places)
  var listed = Set<Text>()
  for suspect in ranking.top {
    expect suspect.slow.at_least
      <= really_slow(fleet, suspect.clusters, target)
      <= suspect.slow.at_most
    for cluster in suspect.clusters { expect listed.add(cluster) }
  }

  for cluster in first.clusters.difference(listed) {
    expect really_slow(fleet, [cluster], target) <= ranking.others_at_most
  }
}

test "with an edge at the target, the ranking is the real one" (sketch: Sketch, places: FewPlaces) {
  var fleet = sketch.fleet(is_healthy: true)
  for edit offered in fleet.groups { offered.edges = [7] }
  (first, ranking) = rank_in(edit fleet, 7, places)
  real = first.clusters.map(cluster => i128(really_slow(fleet, [cluster], 7))).filter(n => n > 0)
  expect ranking.top.map(suspect => suspect.slow.at_least)
    == real.sorted().reversed().first_items(places)
}

// What each of the cluster's own histograms would say, if it were asked for.
fn own_counts(fleet: Fleet, cluster: Text, target: Micros) -> List<SlowCount> {
  fleet.groups.filter(offered => offered.clusters.keys() == [cluster]).filter_map(offered => {
    :answered(own) = fleet.answer(offered) else return none
    slow_count(own.buckets, target)
  })
}

test "no cluster's own histograms would give it a sharper count, or a place that it wasn't given" (
  sketch: Sketch,
  is_healthy: Bool,
  target: Tick,
  places: FewPlaces,
) {
  var fleet = sketch.fleet(is_healthy)
  (first, ranking) = rank_in(edit fleet, target, places)
  last_place = ranking.top.get(places - 1)?.slow.at_least else 0
  for cluster in first.clusters {
    entry = ranking.top.first_where(suspect => suspect.clusters.has(cluster))
    for own in own_counts(fleet, cluster, target) {
      match entry {
        some(listed) =>
          expect own.at_least <= listed.slow.at_least and listed.slow.at_most <= own.at_most
        none => expect own.at_least <= last_place
      }
    }
  }
}

test "a cluster's count stays true whatever its later histograms have lost" (
  sketch: Sketch,
  lost_from: Tick,
  target: Tick,
) {
  var fleet = sketch.fleet(is_healthy: true)
  fleet.groups.retain(offered => offered.clusters.size == 1)
  var lossy = copy fleet
  read_first = labels(rank_in(edit fleet, target, 6).0)
  for offered in fleet.groups {
    if not read_first.has(offered.label()) { lossy.flaws[offered.label()] = :loses_from(lost_from) }
  }

  (first, ranking) = rank_in(edit lossy, target, 6)
  for cluster in first.clusters {
    slow = ranking.top.first_where(suspect => suspect.clusters.has(cluster))?.slow
      else SlowCount { at_least: 0, at_most: 0 }
    expect slow.at_least <= really_slow(fleet, [cluster], target) <= slow.at_most
  }
}
