import ./counting
import ./fleet { Fleet, Sketch, Tick, group }
import ./histogram { Edges, Micros }
import ./monitors { Answer, Monitors }

// The calls that it makes once the fleet has been counted.
fn extra_calls(edit fleet: Fleet, target: Micros = 10) -> List<Text> {
  var survey = Survey.new(fleet.groups, target)
  first = with Monitors = edit fleet { counting.first_cover(edit survey) }
  earlier = fleet.asked.size

  var readings = Readings.new(first, 99, target)
  with Monitors = edit fleet { hear_both(edit survey, first.clusters, edit readings) }
  copy fleet.asked[earlier..]
}

// All three clusters are fast, and are counted in A's group. B has x and y.
fn fleet_with(own_edges: Edges, group_edges: Edges) -> Fleet {
  Fleet {
    times: Map.of(["w", "x", "y"], cluster => (Text(cluster), List.filled(100, 1))),
    groups: ["w", "x", "y", "w x y"].map(clusters => group(:a, clusters, [10]))
      + [group(:b, "x", own_edges), group(:b, "y", own_edges), group(:b, "x y", group_edges)],
  }
}

test "a group stands in only if its nearest edge is as close on each side of the target" {
  (own_edges, group_edges, stands_in): (Edges, Edges, Bool) = each(
    ([8, 12], [8, 12], true),
    ([2, 8, 12, 14], [9, 11], true),
    ([8, 12], [10], true),
    ([5, 10, 15], [10], true),
    ([8], [8], true),
    ([8, 12], [7, 11], false),
    ([8, 12], [9, 13], false),
    ([8, 12], [9], false),
    ([10], [9, 11], false),
  )
  var fleet = fleet_with(own_edges, group_edges)
  expect extra_calls(edit fleet) == if stands_in { ["x y on B"] } else { ["x on B", "y on B"] }
}

test "the clusters of a group that fails are asked for themselves" {
  var fleet = fleet_with([10], [10])
  fleet.broken.add("x y on B")
  expect extra_calls(edit fleet) == ["x y on B", "x on B", "y on B"]
}

test "a cluster that its group leaves out is asked for itself" {
  var fleet = fleet_with([10], [10])
  fleet.absent.add((:b, "y"))
  expect extra_calls(edit fleet) == ["x y on B", "y on B"]
}

test "the clusters of a group that answers with worse edges than it promised are asked for" {
  var survey = Survey.new(fleet_with([10], [10]).groups, 10)
  coarse = fleet_with([10], [10]).answer(group(:b, "x y", [50]))
  Monitors.histograms.answer_next(:ok([:failed("down"), coarse]))
  Monitors.histograms.answer_next(:ok(List.filled(4, Answer.failed("down"))))
  ask_about_shared(edit survey, survey.fleet())
  expect Monitors.histograms.calls[1].args.groups.map(asked => asked.label())
    == ["x on A", "y on A", "x on B", "y on B"]
}

test "the rest of a group is asked for once the other monitor has a slow request too many" {
  (slow, calls): (Size, List<Text>) = each((3, ["x y on B"]), (4, ["x y on B", "w on A"]))
  var fleet = fleet_with([10], [10])
  fleet.times["x"].extend(List.filled(slow, 14))
  fleet.lapses[(:a, "x")] = :loses_from(14)
  expect extra_calls(edit fleet) == calls
}

test "a fleet with no shared cluster takes no more calls" (sketch: Sketch, target: Tick) {
  var fleet = sketch.fleet(is_healthy: false)
  for edit offered in fleet.groups {
    offered.name = "{offered.name} {offered.monitor.name}"
    offered.clusters = Set.of(offered.clusters.map(cluster => "{cluster} {offered.monitor.name}"))
  }

  for cluster in fleet.times.keys() {
    for monitor in Monitor.all {
      fleet.times["{cluster} {monitor.name}"] = fleet.times[cluster]
    }
  }

  expect extra_calls(edit fleet, target).is_empty()
}
