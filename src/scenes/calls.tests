// Calls that fail or are slow, and the limits on tries, time and calls at once.
import server/scenarios { Behavior, FakeResponse, Peers, checkpoint, set_peer, set_peer_behavior }
import ../cover { Monitor }
import ../fake_monitors { Mishap, Seconds, Servers }
import ../fleet { Fleet }
import ../main { fleetp, with_monitors }
import ../sample_fleets {
  numbered, offer, on_both_monitors, one_cluster, one_fast, requests, sample_fleet, ungrouped,
}

with scenarios

with Peers = Servers { fleet: sample_fleet() }

// ## Clusters and monitors that don't answer

test "a silent cluster is named, and the fleet gets no verdict" {
  with_monitors(() => {
    Peers.leave_out(:a, "ams")
    run = fleetp("--target 500ms")
    expect run.exit_code == 3
      and run.stdout.lines()[1..3] == [
        "Target of 500 ms: undecided for the fleet, but met in the counted clusters",
        "Didn't answer: ams",
      ]
    expect run.stdout.contains("Histograms that couldn't be read:\n  ams on A: ")
  })
}

test "a monitor that's down is named, and the other's clusters are still counted" {
  with_monitors(() => {
    set_peer("b", each(:down, :stall, :drop, :status(500)))
    run = fleetp("--target 500ms")
    expect run.exit_code == 3 and run.stderr == ""
    expect run.stdout.contains("No catalog from monitor B") and run.stdout.contains("in 3 clusters")
  })
}

test "a monitor whose catalog is empty is named, and the fleet gets no verdict" {
  with_monitors(() => {
    (watching, label) = each((Monitor.a, "B"), (Monitor.b, "A"))
    Peers.watch(Fleet {
      times: Map.of_pairs([("x", requests(1000, 0, 0))]),
      groups: [offer(watching, "x", "x", [100, 250])],
    })

    run = fleetp("--target 250ms")
    expect run.exit_code == 3
      and run.stdout.lines()[..3] == [
        "p99: at most 100 ms",
        "Target of 250 ms: undecided for the fleet, but met in the counted clusters",
        "No catalog from monitor {label}, so any clusters that only it watches are left out: "
          + "it lists no clusters",
      ]
  })
}

test "with both monitors down there's no range" {
  with_monitors(() => {
    for monitor in Monitor.all { set_peer(monitor.name, :down) }
    run = fleetp("--target 500ms")
    expect run.exit_code == 3 and run.stdout.starts_with("p99: unknown")
    expect not run.stdout.contains("No counted request took over")
  })
}

test "whatever fails, the verdict is right or undecided, and each cluster is counted or named" {
  with_monitors(() => {
    (target, right_code) = each(("250ms", 0), ("210ms", 1))
    for monitor in Monitor.all { set_peer(monitor.name, :flaky(30)) }

    run = simulate(() => fleetp("--target {target} --groups"))
    if run.exit_code is 137 | 143 { return }  // The simulation ended it by SIGKILL or SIGTERM.
    if run.stderr.contains("the report was lost") {
      expect run.exit_code == 4
      return
    }

    expect run.exit_code == 3 or Int(run.exit_code) == right_code
    if run.stdout.contains("No catalog") {
      expect run.exit_code == 3
      return
    }

    lines = run.stdout.lines()
    silent = lines.filter_map(line => line.strip_prefix("Didn't answer: "))
    after_window = lines[(lines.find_where(line => line.starts_with("Window")) else 0) + 1..]
    counted = after_window[..after_window.find("") else after_window.size].filter_map(
      line => line.cut_text(": ").1
    )
    expect (silent + counted).flat_map(list => list.split_text(", ").list()).sorted()
      == ["ams", "fra", "iad", "sfo"]
    expect silent.is_empty() or run.exit_code == 3
  })
}

// ## Trying again

test "a call that's lost, times out, or gets 429, 502, 503 or 504 is tried again, and no other" {
  with_monitors(() => {
    mishap = each(Mishap.all)
    Peers.watch(one_cluster(requests(100, 0, 0), [100]))
    Peers.fail_first(1, mishap.response())
    run = fleetp("--target 100ms")
    expect (Peers.tries("ams on A"), Int(run.exit_code))
      == if mishap.is_retried { (2, 0) } else { (1, 3) }
  })
}

test "a call that fails twice isn't tried a third time" {
  with_monitors(() => {
    mishap = each(Mishap.all.filter(case => case.is_retried))
    Peers.watch(one_cluster(requests(100, 0, 0), [100]))
    Peers.fail_first(2, mishap.response())
    run = fleetp("--target 100ms")
    expect Peers.tries("ams on A") == 2 and run.stdout.contains("Didn't answer: ams\n")
  })
}

test "a catalog is tried twice too" {
  with_monitors(() => {
    set_peer("b", :status(503))
    start = checkpoint()
    expect fleetp("--target 500ms").stdout.contains("No catalog from monitor B")
    expect start.outgoing_calls("").count(call => call.peer == "b") == 2
  })
}

test "calls are still tried again when a monitor has been failing for a long time" {
  with_monitors(() => {
    Peers.watch(ungrouped(numbered(200), [], [100], one_fast))
    Peers.fail_first(1, FakeResponse { status: 503, delay_ms: 4000 })
    run = fleetp("--target 100ms")
    expect Peers.arrivals(:a).size == 400
    expect run.exit_code == 0 and run.stdout.contains("in 201 clusters")
  })
}

// ## Limits

test "a monitor that hangs uses up only its own time" {
  with_monitors(() => {
    set_peer_behavior("a", Behavior { path: "/histogram", response: :stall })
    (limit, reason) = each(
      ("4s", "not asked, since --time-limit had passed"),
      ("8s", "no response arrived in time"),
    )
    run = fleetp("--target 500ms --time-limit {limit}")
    expect run.stdout.contains("Didn't answer: ams\n") and run.stdout.contains("in 3 clusters")
    expect run.stdout.lines().any(line => line.starts_with("  ams, ") and line.ends_with(reason))
  })
}

test "each monitor's time limit is for all of its rounds together" {
  with_monitors(() => {
    monitor = each(Monitor.all)
    Peers.watch(on_both_monitors(Fleet {
      times: Map.of_pairs([("x", requests(0, 1, 450))]),
      groups: ["x y z", "x y", "x", "y", "z"].map(name => offer(monitor, name, name, [100])),
    }))

    // The third round would start after 6 s.
    Peers.set_delay(3000)
    run = fleetp("--target 100ms --time-limit 5s")
    expect Peers.tries("x y on {monitor.label}") == 1 and Peers.tries("x on {monitor.label}") == 0
    expect run.exit_code == 1 and run.stdout.contains("  1  x, y (together)\n")
  })
}

test "a Retry-After isn't waited for if it ends long after the time limit" {
  with_monitors(() => {
    // The 17th cluster is first asked for after 100 s.
    Peers.watch(ungrouped(numbered(17), [], [100], one_fast))
    Peers.fail_first(1, FakeResponse { status: 429, headers: [("retry-after", "100")] })
    run = fleetp("--target 100ms --time-limit 2m")
    expect Peers.tries("c01 on A") == 2 and Peers.tries("c17 on A") == 1
    expect run.stdout.contains("Didn't answer: c17\n")
  })
}

test "however a monitor delays, it gets its time limit and at most one timeout more" (
  delay: Seconds,
  retry_after: Seconds,
  failed_tries: Size,
) {
  with_monitors(() => {
    Peers.watch(ungrouped(numbered(40), [], [100], one_fast))
    Peers.set_delay(delay * 250)
    Peers.fail_first(failed_tries % 3, FakeResponse {
      status: 503,
      headers: [("retry-after", "{retry_after}")],
      delay_ms: delay * 250,
    })

    started = scenarios.now()
    _ = fleetp("--target 100ms --time-limit 20s --timeout 5s")
    expect scenarios.now() - started <= 25_500  // The catalogs take a moment too.
  })
}

test "each monitor gets 16 calls at once, and no more" {
  with_monitors(() => {
    clusters = numbered(80)
    Peers.watch(ungrouped(clusters[..40], clusters[40..], [100], one_fast))
    Peers.set_delay(1000)
    expect fleetp("--target 100ms").exit_code == 0

    for monitor in Monitor.all {
      expect Peers.arrivals(monitor).size == 40 and Peers.most_at_once(monitor) == 16
    }

    // Neither monitor waits for the other.
    expect Peers.arrivals(:b)[0] - Peers.arrivals(:a)[0] < 1s
    expect Peers.arrivals(:a)[0] - Peers.arrivals(:b)[0] < 1s
  })
}
