// Clusters that both monitors watch.
import server/scenarios { Behavior, Peers, set_peer_behavior }
import ../cover { Group, Monitor }
import ../fake_monitors { Servers }
import ../fleet { Fleet }
import ../main { fleetp, fleetp_in_each_order, with_monitors }
import ../sample_fleets { numbered, offer, one_fast, requests, sample_fleet, ungrouped }

with scenarios

with Peers = Servers { fleet: sample_fleet() }

// A has x's 1,000 requests within 100 ms.
fn watch_x_twice(times_on_b: [Int], millis_on_b: [Int] = [100, 250]) {
  Peers.watch(Fleet {
    times: Map.of_pairs([("x", requests(1000, 0, 0))]),
    groups: [offer(:a, "x", "x", [100, 250]), offer(:b, "x", "x", millis_on_b)],
  })

  Peers.misreport_on_b("x", times_on_b)
}

// ## Counting it once

test "a cluster that the monitors spell differently is counted once" {
  with_monitors(() => {
    spellings: [(Monitor, Text)] = [(:a, "z\u{fc}rich"), (:b, " ZU\u{308}RICH ")]
    Peers.watch(Fleet {
      times: Map.of(spellings, ((_, name)) => (name, requests(100, 0, 0))),
      groups: spellings.map(((monitor, name)) => {
        Group { monitor, name, clusters: Set.of([name]), edges: [100_000] }
      }),
    })

    run = fleetp("--target 100ms --groups")
    expect run.exit_code == 0 and run.stdout.contains("Counted 100 requests in 1 cluster,")
    expect run.stdout.ends_with(" on A: z\u{fc}rich\n")
  })
}

test "one monitor can be given for both options" {
  with_monitors(() => {
    watch_x_twice([])
    run = fleetp("--target 250ms", b: "a")
    expect run.exit_code == 0 and run.stdout.contains("Counted 1,000 requests in 1 cluster,")
  })
}

// ## When the monitors disagree

test "a monitor that lost a cluster's slow requests can't get the target met" {
  with_monitors(() => {
    Peers.misreport_on_b("fra", requests(90, 0, 0))
    run = fleetp("--target 215ms")
    expect run.exit_code == 3 and run.stdout.starts_with("p99: more than 200 ms, at most 300 ms\n")
    expect run.stdout.contains("differ by 10 requests.")
  })
}

test "a request that one monitor lacks is allowed for, and mentioned" {
  with_monitors(() => {
    Peers.misreport_on_b("fra", requests(89, 10, 220))
    run = fleetp("--target 500ms --percentile 98")
    expect run.stdout.starts_with("p98: more than 210 ms, at most 250 ms\n")
    expect run.stdout.contains("differ by 1 request.")
  })
}

test "monitors that contradict each other leave the target undecided" {
  with_monitors(() => {
    Peers.misreport_on_b("fra", requests(90, 10, 900))
    run = fleetp("--target 350ms")
    expect run.exit_code == 3 and run.stdout.contains("contradict")
  })
}

test "the slow list doesn't deny slow requests that a monitor has shown" {
  with_monitors(() => {
    Peers.watch(Fleet {
      times: Map.of_pairs([("ams", requests(900, 0, 0))]),
      groups: [offer(:a, "ams", "ams", [100]), offer(:b, "ams", "ams", [60, 100])],
    })

    Peers.misreport_on_b("ams", requests(900, 100, 450))
    run = fleetp("--target 100ms")
    expect run.exit_code == 1 and not run.stdout.contains("No counted request took over")
    expect run.stdout.contains("  100  ams on B\n")
  })
}

test "a monitor that has every request as fast can't hide the other's slow ones" {
  with_monitors(() => {
    watch_x_twice(requests(0, 1000, 450))
    run = fleetp_in_each_order("--target 250ms")
    expect run.exit_code == 3
      and run.stdout.starts_with("p99: could be anything\nTarget of 250 ms: undecided\n")
  })
}

test "the monitor with worse edges is heard too" {
  with_monitors(() => {
    watch_x_twice(requests(950, 50, 450), millis_on_b: [128, 256])
    expect fleetp_in_each_order("--target 250ms").exit_code == 3
  })
}

test "the target is missed if one monitor has lost the slow requests" {
  with_monitors(() => {
    watch_x_twice(requests(1000, 50, 450))
    run = fleetp_in_each_order("--target 250ms")
    expect run.exit_code == 1 and run.stdout.contains("Counted 1,050 requests in 1 cluster,")
  })
}

test "the target is met if one monitor has lost some fast requests" {
  with_monitors(() => {
    watch_x_twice(requests(980, 0, 0))
    run = fleetp_in_each_order("--target 250ms")
    expect run.exit_code == 0 and run.stdout.contains("Counted 1,000 requests in 1 cluster,")
    expect run.stdout.contains("Histograms of the same clusters differ by 20 requests.")
  })
}

test "a group with coarser edges can't stand in for a cluster" {
  with_monitors(() => {
    Peers.watch(Fleet {
      times: Map.of_pairs([("x", requests(1000, 0, 0)), ("y", requests(1000, 0, 0))]),
      groups: [
        offer(:a, "x", "x", [100, 250]),
        offer(:a, "y", "y", [100, 250]),
        offer(:a, "g", "x y", [100, 250]),
        offer(:b, "x", "x", [100, 250]),
        offer(:b, "y", "y", [100, 250]),
        offer(:b, "g", "x y", [1000]),
      ],
    })

    Peers.misreport_on_b("x", requests(950, 50, 450))
    expect fleetp_in_each_order("--target 250ms").exit_code == 3
  })
}

// ## When the second opinion fails or is slow

test "a second call that fails is listed, and the verdict stands" {
  with_monitors(() => {
    watch_x_twice(requests(1000, 0, 0))
    Peers.break_group("x on B")
    (first, second, label) = each(("a", "b", "B"), ("b", "a", "A"))
    run = fleetp("--target 250ms", a: first, b: second)
    expect run.exit_code == 0 and not run.stdout.contains("Didn't answer")
    expect run.stdout.contains("Histograms that couldn't be read:\n  x on {label}: ")
  })
}

test "the second monitor's time goes first to the clusters that only it has" {
  with_monitors(() => {
    var fleet = ungrouped(numbered(100), numbered(100), [250], one_fast)
    fleet.groups.push(offer(:b, "last", "last", [250]))
    fleet.groups.push(offer(:a, "all", fleet.times.keys().join(" "), [250]))
    Peers.watch(fleet)
    Peers.set_delay(3000)
    run = fleetp("--target 250ms --time-limit 5s --max-names 100")
    expect run.exit_code == 0 and run.stdout.contains("Counted 100 requests in 101 clusters")
    expect Peers.arrivals(:b).size == 17 and not run.stdout.contains("Didn't answer")
    expect run.stdout.contains("c100 on B: not asked, since --time-limit had passed")
  })
}

test "the slow list doesn't use up the time for a second opinion" {
  with_monitors(() => {
    clusters = numbered(400)
    var fleet = ungrouped(["x"], clusters + ["x"])
    fleet.groups.push(offer(:b, "all", clusters.join(" "), [100, 250]))
    fleet.times["x"] = requests(1000, 0, 0)
    Peers.watch(fleet)
    Peers.misreport_on_b("x", requests(1000, 10_000, 450))
    Peers.set_delay(500)
    run = fleetp_in_each_order("--target 250ms --time-limit 5s")
    expect run.exit_code == 1 and run.stdout.contains("Counted 411,000 requests in 401 clusters")
    expect run.stdout.contains("\n  10,000  x")
  })
}

test "a slow second opinion leaves time for the calls that settle the target" {
  with_monitors(() => {
    var fleet = ungrouped(numbered(100), numbered(100), [250], one_fast)
    fleet.groups.push(offer(:a, "all", fleet.times.keys().join(" "), [250]))
    for cluster in ["y", "z"] {
      fleet.times[cluster] = requests(100, 0, 0)
      fleet.groups.push(offer(:b, cluster, cluster, [250]))
    }

    fleet.groups.push(offer(:b, "coarse", "y z", [500]))
    Peers.watch(fleet)
    Peers.set_delay(1000)
    run = fleetp("--target 250ms --time-limit 5s")
    expect run.exit_code == 0 and run.stdout.contains("not asked, since --time-limit had passed")
  })
}

test "a second monitor that hangs doesn't take the verdict away" {
  with_monitors(() => {
    Peers.watch(ungrouped(numbered(40), numbered(40), [250], one_fast))
    set_peer_behavior("b", Behavior { path: "/histogram", response: :stall })
    started = scenarios.now()
    run = fleetp("--target 250ms --time-limit 8s")
    expect run.exit_code == 0 and run.stdout.contains("Counted 40 requests in 40 clusters")
    expect scenarios.now() - started <= 13_500
  })
}

test "a monitor gets 16 calls at once about shared clusters, even if it's given for both options" {
  with_monitors(() => {
    // The group settles the target, but can't stand in.
    var fleet = ungrouped(numbered(40), numbered(40), [250], one_fast)
    fleet.groups.push(offer(:a, "all", fleet.times.keys().join(" "), [100]))
    Peers.watch(fleet)
    Peers.set_delay(1000)
    run = fleetp("--target 250ms", b: each("a", "b"))
    expect run.exit_code == 0 and Peers.most_at_once(:a) == 16
  })
}
