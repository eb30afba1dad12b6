import ./counting
import ./cover { Group, Part }
import ./fleet { Fleet, Sketch, Tick, group, labels }
import ./monitors { Monitors }
import ./percentile { Percent }
import ./readings { vagueness }

data Outcome { first: Cover, sharpest: Cover }

fn sharpen_in(edit fleet: Fleet, target: Micros, percent: Percent = 99) -> Outcome {
  var survey = Survey.new(fleet.groups, target)
  with Monitors = edit fleet {
    first = counting.first_cover(edit survey)
    var found = Readings.new(first, percent, target)
    sharpen(edit survey, first, edit found, :narrowest)
    evidence = found.evidence()
    expect evidence.spread == 0 and evidence.contradictions.is_empty()  // These monitors agree.
    Outcome { first, sharpest: evidence.cover }
  }
}

fn range_of(cover: Cover) -> Span? { percentile.range(cover.buckets(), 99) }

// The p99 is 35, which is w's one request.
fn fleet_with(take groups: List<Group>) -> Fleet {
  Fleet { times: Map.of_pairs([("w", [35]), ("x", [1]), ("y", [1]), ("z", [1])]), groups }
}

fn tree(cluster_edges: Edges) -> Fleet {
  fleet_with(
    ["w x y z", "w x", "y z"].map(clusters => group(:a, clusters, [10, 100]))
      + ["w", "x", "y", "z"].map(cluster => group(:a, cluster, cluster_edges))
  )
}

test "it goes through a level that's no sharper, and only where there are requests in the range" {
  var fleet = tree([10, 30, 40, 100])
  sharpest = sharpen_in(edit fleet, 50).sharpest
  expect labels(sharpest) == ["w on A", "x on A", "y z on A"]
  expect range_of(sharpest) == Span { above: 30, up_to: 40 } and not fleet.asked.has("y on A")
}

test "it asks for nothing more when smaller groups have no edge in the range" {
  var fleet = tree(each([10, 100], [5, 10, 100, 200]))
  _ = sharpen_in(edit fleet, 50)
  expect fleet.asked == ["w x y z on A"]
}

test "a group is kept if one of its clusters can't be read" {
  var fleet = tree([10, 30, 40, 100])
  fleet.broken.add("x on A")
  expect labels(sharpen_in(edit fleet, 50).sharpest) == ["w x y z on A"]
}

test "a group is kept if its clusters turn out to be vaguer" {
  var fleet = tree([20, 500])
  expect labels(sharpen_in(edit fleet, 1000).sharpest) == ["w x y z on A"]
}

test "it crosses to the other monitor for a sharper histogram of the same cluster" {
  var fleet = fleet_with([group(:a, "w", [10, 100]), group(:b, "w", [30, 40])])
  expect labels(sharpen_in(edit fleet, 100).sharpest) == ["w on B"]
}

test "a range that settles the target beats a narrower one that doesn't" {
  var fleet = fleet_with([group(:a, "w", [36, 100]), group(:b, "w", [30, 40])])
  expect labels(sharpen_in(edit fleet, 38).sharpest) == ["w on A"]
}

test "a group with an edge at the target is used beside the clusters of one that lacks it" {
  var fleet = Fleet {
    times: Map.of(["w", "x", "y", "z"], cluster => (Text(cluster), [35])),
    groups: [
      group(:a, "w x y z", [10, 100]),
      group(:a, "w x", [50]),
      group(:a, "y z", [10, 100]),
      group(:a, "w", [20, 100]),
      group(:a, "x", [20, 100]),
      group(:a, "y", [50]),
      group(:a, "z", [50]),
    ],
  }

  expect labels(sharpen_in(edit fleet, 50).sharpest) == ["w x on A", "y on A", "z on A"]
}

test "whatever fails, the range has the real percentile and is no vaguer than the first" (
  sketch: Sketch,
  is_healthy: Bool,
  target: Tick,
  percent: Percent,
) {
  var fleet = sketch.fleet(is_healthy)
  Outcome { first, sharpest } = sharpen_in(edit fleet, target, percent)
  times = fleet.times_of(first.clusters).sorted()
  expect histogram.total(sharpest.buckets()) == times.size

  before = percentile.range(first.buckets(), percent) else return
  actual = times[(times.size * percent.units).ceil_div(100_000) - 1]
  expect percentile.range(sharpest.buckets(), percent) is some(range)
    and range.above < actual <= range.up_to
    and vagueness(range, target) <= vagueness(before, target)
}

// Every way to take each cluster's own histogram from one monitor or the other.
fn every_choice(fleet: Fleet, clusters: Set<Text>) -> List<List<Part>> {
  var choices: List<List<Part>> = [[]]
  for cluster in clusters {
    own = fleet.groups.filter(offered => offered.name == cluster).map(offered => {
      :answered(part) = fleet.answer(offered) else panic("the fleet is healthy")
      part
    })

    choices = choices.flat_map(choice => own.map(part => choice + [part]))
  }

  choices
}

test "the target is settled whenever any choice of the clusters' own histograms settles it" (
  sketch: Sketch,
  percent: Percent,
) {
  healthy = sketch.fleet(is_healthy: true)
  ranges = every_choice(
    healthy,
    Set.of(healthy.groups.flat_map(offered => offered.clusters.keys())),
  ).filter_map(choice => percentile.range(choice.flat_map(part => part.buckets), percent))
  for target in 0..=15 {
    settling =
      ranges.first_where(range => percentile.verdict(range, target) is not :undecided) else continue
    var fleet = sketch.fleet(is_healthy: true)
    sharpest = sharpen_in(edit fleet, target, percent).sharpest
    expect percentile.range(sharpest.buckets(), percent) is some(range)
      and percentile.verdict(range, target) == percentile.verdict(settling, target)
  }
}

fn do_nest(one: Set<Text>, other: Set<Text>) -> Bool {
  one.has_all(other) or other.has_all(one) or not one.has_any(other)
}

test "the target is settled if the groups with an edge at it nest, and have every cluster" (
  sketch: Sketch,
  percent: Percent,
) {
  healthy = sketch.fleet(is_healthy: true)
  everyone = Set.of(healthy.groups.flat_map(offered => offered.clusters.keys()))
  for target in 0..=15 {
    exact = healthy.groups.filter(offered => offered.edges.has(target)).map(kept => kept.clusters)
    if Set.of(exact.flat_map(clusters => clusters.keys())) != everyone { continue }
    if not exact.all(one => exact.all(other => do_nest(one, other))) { continue }

    var fleet = sketch.fleet(is_healthy: true)
    sharpest = sharpen_in(edit fleet, target, percent).sharpest
    range = percentile.range(sharpest.buckets(), percent) else return
    expect percentile.verdict(range, target) != :undecided
  }
}
