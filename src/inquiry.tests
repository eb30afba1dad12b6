// These tests take generated fleets from the first call to the summary. Some of their calls fail,
// and some of their histograms are wrong.
import ./cover { Group, Monitor, Part }
import ./fleet { Flaw, Fleet, Sketch, Tick, group }
import ./histogram { Edges, Micros }
import ./monitors { Monitors }
import ./percentile { Verdict }
import ./report
import ./summary { Question, Roster, Summary }

data Outcome { summary: Summary, evidence: Evidence, ranking: Ranking, disputes: List<Dispute> }

fn inquire_in(edit fleet: Fleet, target: Micros, percent: Percent = 99) -> Outcome {
  var survey = Survey.new(fleet.groups, target)
  Findings { evidence, ranking, disputes } = with Monitors = edit fleet {
    inquire(edit survey, percent, 3)
  }

  roster = Roster { clusters: survey.fleet(), has_every_catalog: true }
  found = summary.summarize(Question { percent, target }, roster, evidence)
  Outcome { summary: found, evidence, ranking, disputes }
}

fn Outcome.admits_dispute(self, target: Micros) -> Bool {
  report.slowest(@ranking, @disputes, target, max_names: 10).contains("disagree")
}

fn percentile_of(times: [Int], percent: Percent) -> Int? {
  times.sorted().get((times.size * percent.units).ceil_div(100_000) - 1)
}

test "histograms that agree are never said to disagree, whichever calls fail" (
  sketch: Sketch,
  target: Tick,
  percent: Percent,
) {
  var fleet = sketch.fleet(is_healthy: false)
  outcome = inquire_in(edit fleet, target, percent)
  evidence = outcome.evidence
  expect evidence == Evidence { cover: evidence.cover } and not outcome.admits_dispute(target)
  expect histogram.total(evidence.buckets()) == fleet.times_of(evidence.cover.clusters).size
}

test "whatever fails or disagrees, each cluster is counted once or named" (
  sketch: Sketch,
  flaws: List<Flaw?>,
  target: Tick,
  percent: Percent,
) {
  var fleet = sketch.fleet(is_healthy: false).with_flaws(flaws)
  outcome = inquire_in(edit fleet, target, percent)
  counted = outcome.evidence.cover.parts.flat_map(part => part.group.clusters.keys())
  listed = Set.of(fleet.groups.flat_map(offered => offered.clusters.keys()))
  expect (counted + outcome.summary.silent).sorted() == listed.keys().sorted()
  expect outcome.summary.silent.is_empty() or outcome.summary.for_fleet is :undecided

  for offered in fleet.groups {
    if offered.clusters.size == 1 and fleet.answer(offered) is :answered(_) {
      expect counted.has(offered.clusters.keys()[0])
    }
  }
}

test "if some reading has every request, those that lost some can't spoil the range" (
  sketch: Sketch,
  losses: List<Tick?>,
  target: Tick,
  percent: Percent,
) {
  flaws = losses.map(loss => loss.map(time => Flaw.loses_from(time)))
  var fleet = sketch.fleet(is_healthy: false).with_flaws(flaws)
  outcome = inquire_in(edit fleet, target, percent)
  times = fleet.times_of(outcome.evidence.cover.clusters)
  allowed_for = histogram.total(outcome.evidence.buckets())
  expect allowed_for <= times.size
  if allowed_for < times.size { return }

  actual = percentile_of(times, percent) else return
  expect outcome.summary.range is some(range) and range.above < actual <= range.up_to
  expect outcome.summary.for_counted != if actual <= target { :missed } else { :met }
}

// The histograms that the monitors sent, apart from any that has a cluster which wasn't counted.
fn received(fleet: Fleet, counted: Set<Text>) -> List<Part> {
  fleet.groups.filter(offered => fleet.asked.has(offered.label())).filter_map(offered => {
    :answered(part) = fleet.answer(offered) else return none
    if counted.has_all(part.group.clusters) { part } else { none }
  })
}

// The most requests between two times that any of the parts that don't overlap show for sure.
fn shown_between(parts: [Part], above: Int, up_to: Int) -> i128 {
  first = parts.first() else return 0
  shown = first.buckets
    .filter(bucket => above <= bucket.span.above and bucket.span.up_to <= up_to)
    .sum(bucket => bucket.count)
  apart = parts[1..].filter(other => not other.group.clusters.has_any(first.group.clusters))
  max(shown_between(parts[1..], above, up_to), shown + shown_between(apart, above, up_to))
}

test "neither the verdict nor the range goes against histograms that were received" (
  sketch: Sketch,
  flaws: List<Flaw?>,
  target: Tick,
  percent: Percent,
) {
  var fleet = sketch.fleet(is_healthy: false).with_flaws(flaws)
  outcome = inquire_in(edit fleet, target, percent)
  parts = received(fleet, outcome.evidence.cover.clusters)
  requests = histogram.total(outcome.evidence.buckets())
  expect requests >= shown_between(parts, histogram.before_zero, histogram.endless)

  needed = (requests * percent.units + 99_999) / 100_000
  match outcome.summary.for_counted {
    :met => expect shown_between(parts, target, histogram.endless) <= requests - needed
    :missed => expect shown_between(parts, histogram.before_zero, target) < needed
    :undecided => {}
  }

  range = outcome.summary.range else return
  expect shown_between(parts, range.up_to, histogram.endless) <= requests - needed
  expect shown_between(parts, histogram.before_zero, range.above) < needed
}

test "the slow list goes against no histogram that was received, unless it says so" (
  sketch: Sketch,
  flaws: List<Flaw?>,
  target: Tick,
) {
  var fleet = sketch.fleet(is_healthy: false).with_flaws(flaws)
  outcome = inquire_in(edit fleet, target)
  if outcome.admits_dispute(target) { return }

  Ranking { top, others_at_most, .. } = outcome.ranking
  for part in received(fleet, outcome.evidence.cover.clusters) {
    listed_at_most = part.group.clusters.keys().sum(cluster => {
      top.first_where(suspect => suspect.clusters.has(cluster))?.slow.at_most else others_at_most
    })

    expect shown_between([part], target, histogram.endless) <= listed_at_most

    inside = top.filter(suspect => part.group.clusters.has_all(Set.of(suspect.clusters)))
    expect inside.sum(suspect => suspect.slow.at_least)
      <= histogram.total(part.buckets) - shown_between([part], histogram.before_zero, target)
  }
}

// ## Clusters that both monitors list

// It has an edge between the target and each of the cluster's own, or at one of those two.
fn is_close_enough(stand_in: Group, own: Group, target: Micros) -> Bool {
  own.edges.all(edge => {
    stand_in.edges.any(other => min(edge, target) <= other <= max(edge, target))
  })
}

test "whatever fails, each monitor is asked about every cluster that both list" (
  sketch: Sketch,
  flaws: List<Flaw?>,
  target: Tick,
  percent: Percent,
) {
  var fleet = sketch.fleet(is_healthy: false).with_flaws(flaws)
  _ = inquire_in(edit fleet, target, percent)
  parts = received(fleet, Set.of(fleet.clusters()))
  for cluster in fleet.shared_clusters() {
    for monitor in Monitor.all {
      own = fleet.own(monitor, cluster) else panic("it's shared")
      expect fleet.asked.has(own.label()) or parts.any(part => {
        part.group.monitor == monitor
          and part.group.clusters.has(cluster)
          and is_close_enough(part.group, own, target)
      })
    }
  }
}

type Calls = Int where 0 <= it <= 8

test "however little time there is, the slow list takes none from the second opinion" (
  sketch: Sketch,
  flaws: List<Flaw?>,
  calls: [Calls; 2],
  target: Tick,
  percent: Percent,
) {
  var fleet = sketch.fleet(is_healthy: each(true, false)).with_flaws(flaws)
  fleet.calls_left = Map.of_pairs([(Monitor.a, Int(calls[0])), (Monitor.b, Int(calls[1]))])

  // Any histogram settles the target, so no call is needed for that.
  for edit offered in fleet.groups {
    offered.edges = Edges(Set.of(offered.edges + [target]).keys().sorted())
  }

  var without_list = copy fleet, survey = Survey.new(fleet.groups, target)
  with Monitors = edit without_list {
    first = counting.first_cover(edit survey)
    var tried = Readings.new(first, percent, target)
    second_opinion.hear_both(edit survey, first.clusters, edit tried)
  }

  _ = inquire_in(edit fleet, target, percent)
  expect without_list.asked.all(label => fleet.asked.has(label))
}

// Each cluster's own histogram, whether or not it was asked for. It's the preferred monitor's if
// that one lists the cluster.
fn own_histograms(fleet: Fleet, preferred: fn(Text) -> Monitor) -> List<Part> {
  fleet.clusters().map(cluster => {
    own = [preferred(cluster), :a, :b].filter_map(monitor => fleet.own(monitor, cluster))[0]
    :answered(part) = fleet.answer(own) else panic("the fleet is healthy")
    part
  })
}

fn verdict_of(parts: [Part], target: Micros, percent: Percent) -> Verdict {
  percentile.range(parts.flat_map(part => part.buckets), percent)
      .map(range => percentile.verdict(range, target))
    else :undecided
}

test "one monitor can't get a verdict past the other, unless it has more requests" (
  sketch: Sketch,
  lapses: [[Flaw?; 6]; 2],
  percent: Percent,
) {
  flawed = sketch.fleet(is_healthy: true).with_lapses(:a, lapses[0]).with_lapses(:b, lapses[1])
  for target in 0..=15 {
    var fleet = copy flawed
    outcome = inquire_in(edit fleet, target, percent)
    if outcome.summary.for_fleet is :undecided { continue }

    for monitor in Monitor.all {
      parts = own_histograms(fleet, _ => monitor)
      if parts.sum(part => histogram.total(part.buckets))
          >= histogram.total(outcome.evidence.buckets()) {
        expect [outcome.summary.for_fleet, :undecided].has(verdict_of(parts, target, percent))
      }
    }
  }
}

test "if either monitor has merely lost requests, the fuller histograms settle the target" (
  sketch: Sketch,
  loser: Monitor,
  losses: [Tick?; 6],
  percent: Percent,
) {
  lossy = sketch.fleet(is_healthy: true)
    .with_lapses(loser, losses.map(loss => loss.map(time => Flaw.loses_from(time))))
  intact: Monitor = if loser is :a { :b } else { :a }
  for target in 0..=15 {
    var fleet = copy lossy
    found = inquire_in(edit fleet, target, percent).summary.for_fleet
    if percentile_of(fleet.times_of(Set.of(fleet.clusters())), percent) is some(actual) {
      expect found != if actual <= target { :missed } else { :met }
    }

    // The loser's histograms of the clusters that it has all of may be the sharper ones.
    for choice in [intact, loser] {
      fuller = own_histograms(fleet, cluster => {
        if fleet.lapses.has((loser, cluster)) { intact } else { choice }
      })

      expect [found, :undecided].has(verdict_of(fuller, target, percent))
    }
  }
}

test "with no groups, the monitors' order only matters if a contradiction unsettles the target" (
  sketch: Sketch,
  flaws: List<Flaw?>,
  percent: Percent,
) {
  var ungrouped = sketch.fleet(is_healthy: false).with_flaws(flaws)
  ungrouped.groups.retain(offered => offered.clusters.has(offered.name))
  for target in 0..=15 {
    var fleet = copy ungrouped, swapped = ungrouped.swapped()
    outcomes = [inquire_in(edit fleet, target, percent), inquire_in(edit swapped, target, percent)]
    verdicts = Set.of(outcomes.map(outcome => outcome.summary.for_counted))
    expect verdicts.size == 1 or outcomes.any(outcome => {
      outcome.summary.for_counted is :undecided and not outcome.evidence.contradictions.is_empty()
    })
  }
}

test "a group that lost a shared cluster's requests is split, though its own count is no lower" {
  var fleet = Fleet {
    times: Map.of_pairs([("x", [1]), ("y", [0])]),
    groups: [group(:a, "x", [0]), group(:b, "x"), group(:b, "y", [0]), group(:b, "x y", [0])],
    lapses: Map.of_pairs([((Monitor.b, "x"), Flaw.loses_from(0))]),
  }

  expect inquire_in(edit fleet, 0, 0.001).summary.for_fleet == :met
}

// ## Disagreements that only the drill-down meets
// Each cluster has 250 requests. A slow one takes 14, and the target is 10.

fn fleet_of(slow: [(Text, Size)], groups: [Str], broken: Str = "nobody") -> Fleet {
  Fleet {
    times: Map.of(
      slow,
      ((name, count)) => (name, List.filled(250 - count, 1) + List.filled(count, 14)),
    ),
    groups: groups.map(clusters => group(:a, clusters, [10])),
    broken: Set.of(["{broken} on A"]),
  }
}

test "a cluster's slow requests that its group lacks are noticed, though its neighbor fails" {
  var fleet = fleet_of([("x", 100), ("y", 1)], ["x y", "x", "y"], broken: "y")
  fleet.times["x"] = List.filled(150, 1) + List.filled(100, 15)
  fleet.flaws["x y on A"] = each(Flaw.loses_from(15), :mistimes_from(15, 1))
  outcome = inquire_in(edit fleet, 10)
  expect outcome.ranking.top[0].slow.at_least == 100
  expect outcome.summary.for_counted == :undecided
}

test "slow requests in a cluster that fails are added to those that another's group lacks" {
  var fleet = fleet_of(
    [("w", 0), ("x", 8), ("y", 1), ("z", 0)],
    ["w x", "y z", "w", "x", "y", "z"],
    broken: "x",
  )
  fleet.times["z"] = List.filled(242, 1) + List.filled(8, 15)
  fleet.flaws["y z on A"] = each(Flaw.loses_from(15), :mistimes_from(15, 1))
  outcome = inquire_in(edit fleet, 10)
  expect outcome.ranking.top.map(suspect => suspect.slow.at_least) == [8, 8, 1]
  expect outcome.summary.for_counted == :undecided
}

test "requests that a cluster's own histogram lacks are mentioned, since the slow list lacks them" {
  var fleet = fleet_of([("x", 100), ("y", 1)], ["x y", "x", "y"])
  fleet.flaws["x on A"] = :loses_from(14)
  outcome = inquire_in(edit fleet, 10)
  expect outcome.evidence.spread == 100 and outcome.summary.for_counted == :missed
}

test "slow requests are added up across groups that overlap without nesting" {
  // "w x" comes before "u v y" is known to fail, and then "x y z" and "w" take their place.
  var fleet = fleet_of(
    [("u", 0), ("v", 0), ("w", 0), ("x", 0), ("y", 9), ("z", 0)],
    ["u v w x y z", "u v y", "x y z", "w x", "u", "v", "w", "x", "y", "z"],
  )
  fleet.broken.extend(["u v y on A", "x on A", "y on A", "z on A"])
  fleet.times["w"] = List.filled(241, 1) + List.filled(9, 15)
  fleet.flaws["u v w x y z on A"] = :mistimes_from(15, 1)
  outcome = inquire_in(edit fleet, 10)
  expect outcome.ranking.top.map(suspect => suspect.slow.at_least) == [9, 9]
  expect outcome.summary.for_counted == :undecided  // Only 15 may be slow.
}

test "the range takes in a cluster's histogram that goes against it, far from the target" {
  var fleet = Fleet {
    times: Map.of_pairs([("x", List.filled(100, 6) + [15]), ("y", List.filled(900, 1))]),
    groups: ["x y", "x", "y"].map(clusters => group(:a, clusters, [2, 8, 10])),
    broken: Set.of(["y on A"]),
  }

  // The group has x's requests as taking 1, apart from the slowest.
  fleet.flaws["x y on A"] = :mistimes(6, 1)
  outcome = inquire_in(edit fleet, 10)
  expect outcome.summary.range is some(range) and range.above < 6 <= range.up_to
}
