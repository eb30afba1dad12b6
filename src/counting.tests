import ./fleet { Fleet, Sketch, group, labels }
import ./histogram { Micros }
import ./samples { names }

// The cluster y is on both monitors.
fn overlapping() -> Fleet {
  Fleet {
    times: Map.of_pairs([("w", [1]), ("x", [1, 1]), ("y", [1, 1, 1, 1]), ("z", [1])]),
    groups: ["w x y", "w", "x", "y"].map(clusters => group(:a, clusters))
      + ["y z", "y", "z"].map(clusters => group(:b, clusters)),
  }
}

fn first_cover_of(edit fleet: Fleet, target: Micros = 10) -> Cover {
  var survey = Survey.new(fleet.groups, target)
  with Monitors = edit fleet { first_cover(edit survey) }
}

test "it asks for the largest groups that don't overlap, and no others" {
  var fleet = overlapping()
  first = first_cover_of(edit fleet)
  expect labels(first) == ["w x y on A", "z on B"] and fleet.asked == labels(first)
  expect histogram.total(first.buckets()) == 8
}

test "a group that fails is made up from others" {
  var fleet = overlapping()
  fleet.broken.add("w x y on A")
  expect labels(first_cover_of(edit fleet)) == ["y z on B", "w on A", "x on A"]
}

test "a cluster that one monitor leaves out is taken from the other" {
  var fleet = overlapping()
  fleet.absent.add((:a, "y"))
  expect labels(first_cover_of(edit fleet)) == ["w x y on A", "y z on B"]
}

test "a cluster whose own histogram fails is counted in a group that overlaps the first choice" {
  var fleet = overlapping()
  fleet.broken.add("z on B")
  expect labels(first_cover_of(edit fleet)) == ["y z on B", "w on A", "x on A"]
}

test "a cluster that nobody has is left out" {
  var fleet = overlapping()
  fleet.absent.add((:a, "x"))
  expect first_cover_of(edit fleet).clusters == names("w y z")
}

test "a cluster that no group has either doesn't get the groups chosen again" {
  var fleet = overlapping()
  fleet.absent.add((:b, "z"))
  expect labels(first_cover_of(edit fleet)) == ["w x y on A"]
  expect fleet.asked == ["w x y on A", "z on B", "y z on B"]
}

test "of two overlapping groups whose clusters fail, the one that saves more is chosen" {
  var fleet = Fleet {
    times: Map(),
    groups: ["v w x", "x y z", "v", "w", "x", "y", "z"].map(clusters => group(:a, clusters)),
    broken: Set.of(["v", "y", "z"].map(cluster => "{cluster} on A")),
  }

  expect first_cover_of(edit fleet).clusters == names("w x y z")
}

test "of two groups of one size, the one with closer edges around the target is chosen" {
  var fleet = Fleet { times: Map(), groups: [group(:a, "x", [5, 20]), group(:b, "x", [8, 12])] }
  expect labels(first_cover_of(edit fleet)) == ["x on B"]
}

test "each request is counted once, and no cluster that can answer is left out" (sketch: Sketch) {
  var fleet = sketch.fleet(is_healthy: false)
  first = first_cover_of(edit fleet)
  expect histogram.total(first.buckets()) == fleet.times_of(first.clusters).size
  for offered in fleet.groups {
    if offered.clusters.size == 1 and fleet.answer(offered) is :answered(_) {
      expect first.clusters.has_all(offered.clusters)
    }
  }
}

test "every cluster is counted if one group answers for all whose own histograms fail" (
  sketch: Sketch,
) {
  var fleet = sketch.fleet(is_healthy: false)
  answers = fleet.groups.filter_map(offered => {
    :answered(part) = fleet.answer(offered) else return none
    (offered.clusters.size == 1, copy part.group.clusters)
  })

  reachable = Set.of(answers.flat_map(((_, clusters)) => clusters.keys()))
  only_in_groups = reachable.filter(cluster => {
    not answers.any(((is_own, clusters)) => is_own and clusters.has(cluster))
  })

  if answers.any(((_, clusters)) => clusters.has_all(only_in_groups)) {
    expect first_cover_of(edit fleet).clusters == reachable
  }
}
