// Groups whose histograms never come, while the fleet is being counted.
import server/scenarios { CommandResult, Peers }
import ../cover { Group }
import ../fake_monitors { Servers }
import ../fleet { Fleet, set_bits }
import ../main { fleetp, silent_in, with_monitors }
import ../sample_fleets { Few, five_slow, numbered, offer, sample_fleet, ungrouped }
import ../samples { names }

with scenarios

with Peers = Servers { fleet: sample_fleet() }

// A has the clusters and these groups of them, which are g1, g2 and so on. B has just the last
// cluster. Each cluster has 1,000 requests, and 5 are over 250 ms.
fn watch_groups(clusters: [Text], groups: [List<Text>]) {
  var fleet = ungrouped(clusters, clusters.last_items(1))
  for i, members in groups {
    fleet.groups.push(offer(:a, "g{i + 1}", members.join(" "), [100, 250]))
  }

  Peers.watch(fleet)
}

fn hang_on_a(is_hanging: fn(Group) -> Bool) {
  for group in Peers.fleet.groups {
    if group.monitor is :a and is_hanging(group) { Peers.hang(group.label()) }
  }
}

fn split_into(clusters: [Text], size: Size) -> List<List<Text>> {
  clusters.chunks(size).map(chunk => copy chunk)
}

fn is_met_in_20_clusters(run: CommandResult) -> Bool {
  run.exit_code == 0 and run.stdout.contains("Counted 20,000 requests in 20 clusters")
}

test "overlapping groups that hang don't get healthy clusters named" {
  with_monitors(() => {
    clusters = numbered(20)
    watch_groups(clusters, clusters[..15].map(lacks => clusters.filter(name => name != lacks)))
    hang_on_a(group => group.clusters.has("c20"))
    expect is_met_in_20_clusters(fleetp("--target 250ms"))
  })
}

test "nested groups that hang don't get healthy clusters named" {
  with_monitors(() => {
    clusters = numbered(20)
    watch_groups(clusters, [20, 10, 5].flat_map(size => split_into(clusters, size)))
    hang_on_a(group => group.clusters.has("c20"))
    expect is_met_in_20_clusters(fleetp("--target 250ms --timeout 20s"))
  })
}

// Sixteen at a time, 200 groups that hang would take 26 s.
const too_short_for_200 = "--timeout 1s --time-limit 20s"

fn watch_hanging_groups(groups: [List<Text>]) {
  watch_groups(numbered(400), groups)
  hang_on_a(group => group.clusters.size > 1)
}

test "groups that hang side by side give way to their clusters at half time" {
  with_monitors(() => {
    watch_hanging_groups([numbered(400)] + split_into(numbered(400), 2))
    run = fleetp("--target 250ms {too_short_for_200}")
    expect run.exit_code == 0 and run.stdout.contains("Counted 400,000 requests in 400 clusters")
  })
}

test "if there's no time for every group that hangs, those that timed out lose no cluster" {
  with_monitors(() => {
    pairs = split_into(numbered(400), 2)
    watch_hanging_groups(pairs)
    silent = silent_in(fleetp("--target 250ms {too_short_for_200}"))
    expect not silent.is_empty()
    for i, pair in pairs {
      if Peers.was_called_within("g{i + 1} on A", 18900ms) {
        expect not pair.any(cluster => silent.has(cluster))
      }
    }
  })
}

test "a group that times out early is made up from smaller groups, and each call is tried twice" {
  with_monitors(() => {
    watch_groups(numbered(20), [20, 10].flat_map(size => split_into(numbered(20), size)))
    Peers.hang("g1 on A")
    run = fleetp("--target 250ms")
    expect is_met_in_20_clusters(run) and run.stdout.contains("from 2 histograms")
    expect Peers.tries("g1 on A") == 2
  })
}

test "a group that's put off for overdue clusters is still asked if their own histograms fail" {
  with_monitors(() => {
    clusters = numbered(20)
    watch_groups(clusters, [copy clusters, copy clusters[..10]])
    Peers.hang("g1 on A")
    Peers.break_group("c01 on A")
    expect is_met_in_20_clusters(fleetp("--target 250ms --time-limit 15s"))
  })
}

test "choosing the groups again doesn't give up a cluster whose other groups used up the time" {
  with_monitors(() => {
    // Only g2 can bring c03 and c04. It overlaps g1, so c01 would have to be asked for by itself.
    groups: List<Text> = ["c01 c02 c05", "c02 c03 c04"]
    hanging = List.filled(60, Text("c01 c03"))
    watch_groups(numbered(5), (groups + hanging).map(group => names(group).keys()))
    for cluster in ["c03", "c04"] { Peers.break_group("{cluster} on A") }
    hang_on_a(group => group.clusters.size == 2)
    run = fleetp("--target 250ms --time-limit 20s")
    expect silent_in(run) == ["c03", "c04"] and Peers.tries("c01 on A") == 0
  })
}

// ## Groups of one

// A has x, whose one edge is 100 ms, and these groups of just x. B has y.
fn watch_groups_of_one(groups: [Str]) {
  Peers.watch(Fleet {
    times: Map.of(["x", "y"], cluster => (Text(cluster), five_slow)),
    groups: [offer(:a, "x", "x", [100]), offer(:b, "y", "y", [100, 250])]
      + groups.map(name => offer(:a, name, "x", [100, 250])),
  })
}

test "a group of one that hangs gives way to its cluster, as a larger group does" {
  with_monitors(() => {
    (limit, tries): (Str, Size) = each(("4s", 1), ("6s", 2))
    watch_groups_of_one(["solo"])
    Peers.hang("solo on A")
    run = fleetp("--target 250ms --timeout 2s --time-limit {limit}")
    expect Peers.asked_in_order(:a) == List.filled(tries, Text("solo on A")) + ["x on A"]
    expect run.exit_code == 0 and run.stdout.contains("Counted 2,000 requests in 2 clusters")
  })
}

test "a group of one under another spelling of its cluster's name is taken for its own histogram" {
  with_monitors(() => {
    watch_groups_of_one(["X"])
    Peers.hang("X on A")
    run = fleetp("--target 250ms --timeout 2s --time-limit 4s")
    expect Peers.asked_in_order(:a) == ["X on A", "X on A"] and silent_in(run) == ["x"]
  })
}

test "a cluster's own histogram that hangs is tried twice, even when a group wouldn't be" {
  with_monitors(() => {
    watch_groups_of_one([])
    Peers.hang("x on A")
    run = fleetp("--target 250ms --timeout 2s --time-limit 4s")
    expect Peers.tries("x on A") == 2
    expect run.exit_code == 3 and silent_in(run) == ["x"]
  })
}

// ## Generated groups

type Members = Int where 0 < it < 256
type Timeout = Int where 1 <= it <= 29
type Conduct = hangs | also_hangs | fails_at_once | answers

test "whichever groups hang, a cluster is only named if it was asked for or had no time" (
  groups: List<(Members, Conduct)>,
  broken: Few,
  timeout: Timeout,
) {
  with_monitors(() => {
    clusters = numbered(9)
    drawn = groups.filter(((members, _)) => set_bits(members).size > 1)
    watch_groups(clusters, drawn.map(((members, _)) => set_bits(members).map(i => clusters[i])))
    for cluster in clusters[..broken] { Peers.break_group("{cluster} on A") }
    for i, (_, conduct) in drawn {
      match conduct {
        :hangs | :also_hangs => Peers.hang("g{i + 1} on A")
        :fails_at_once => Peers.break_group("g{i + 1} on A")
        :answers => {}
      }
    }

    started = scenarios.now()
    run = fleetp("--target 250ms --timeout {timeout}s --time-limit 30s")
    expect scenarios.now() - started <= 30_500 + 1000 * timeout
    expect Peers.calls.all((_, times) => times.size <= 2)

    // It's asked for if any of its groups timed out while there was still time.
    timed_out = Peers.fleet.groups.filter(group => {
      Peers.hanging.has(group.label())
        and Peers.was_called_within(group.label(), 29900ms - 1s * timeout)
    })

    unasked = Set.of(silent_in(run).filter(cluster => Peers.tries("{cluster} on A") == 0))
    expect timed_out.all(group => not group.clusters.has_any(unasked))
  })
}
