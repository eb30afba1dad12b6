// These tests run the real main against two fake monitors, on a simulated network and clock. Each
// begins on 2027-03-01 at 09:00 UTC.
import server/scenarios {
  Behavior, CommandResult, FakeResponse, Peers, checkpoint, peer_address, run_command, set_peer,
  set_peer_behavior, start_command,
}
import ./cover { Group, Monitor }
import ./fake_monitors { Mishap, Servers, query_of }
import ./fake_prometheus { FakePrometheus }
import ./fleet { Fleet, Sketch, Tick }
import ./sample_fleets {
  five_slow, idle, numbered, offer, on_both_monitors, one_cluster, one_fast, requests, sample_fleet,
  ungrouped,
}
import ./samples { names }

with scenarios

with Peers = Servers { fleet: sample_fleet() }

fn with_monitors(scene: fn()) {
  for monitor in Monitor.all { _ = peer_address(monitor.name) }  // This creates the peer.
  scenarios.run(main, autostart: false, scene)
}

// ## Ways to run it

// `a` and `b` name the peers that it's given as --monitor-a and --monitor-b.
fn monitor_options(a: Str = "a", b: Str = "b") -> Text {
  "--monitor-a {peer_address(a)} --monitor-b {peer_address(b)}"
}

fn fleetp(arguments: Str, a: Str = "a", b: Str = "b") -> CommandResult {
  run_command("{monitor_options(a, b)} {arguments}")
}

// The test runs twice, with the monitors swapped the second time.
fn fleetp_in_each_order(arguments: Str) -> CommandResult {
  (a, b) = each(("a", "b"), ("b", "a"))
  fleetp(arguments, a, b)
}

// The one server is both A and B. The target is 250 ms.
fn fleetp_on_one_prometheus(server: FakePrometheus, arguments: Str = "") -> CommandResult {
  Peers.serve("a", server)
  fleetp("--target 250ms --metric-a rt --metric-b rt {arguments}", b: "a")
}

// The server is A, with the token s3cret, and B has just an idle cluster. The target is 250 ms.
fn fleetp_on_prometheus_and_idle(server: FakePrometheus, arguments: Str = "") -> CommandResult {
  Peers.serve("a", server)
  Peers.watch(on_both_monitors(Fleet { times: Map(), groups: [] }))
  run_command("FLEETP_TOKEN_A=s3cret {monitor_options()} --metric-a rt --target 250ms {arguments}")
}

// ## Tests

test "it reports the range, the verdict and what they come from" {
  with_monitors(() => {
    expect fleetp("--target 500ms --groups") == CommandResult {
      stdout: """
        p99: more than 210 ms, at most 250 ms
        Target of 500 ms: met

        No counted request took over 500 ms

        Counted 400 requests in 4 clusters, from 4 histograms
        Window: 2027-03-01T08:55:00.000Z to 2027-03-01T09:00:00.000Z
          ams on A: ams
          fra on B: fra
          iad on A: iad
          sfo on B: sfo

        """,
    }
  })
}

test "the exit code is the fleet's verdict" {
  with_monitors(() => {
    expect fleetp("--target 100ms").exit_code == 1
    expect fleetp("--target 230ms").exit_code == 3
    expect fleetp("--target 150ms --percentile 50.5").stdout.starts_with("p50.5: at most 100 ms\n")
  })
}

test "it lists the clusters with the most slow requests" {
  with_monitors(() => {
    expect fleetp("--target 230ms --top 2").stdout.contains("""
      Most requests over 230 ms:
        3  ams
        1  iad
        No other counted cluster had more than 10

      """)
    expect fleetp("--target 230ms").stdout.contains("\n        1  iad\n  0 to 10  fra\n\n")
  })
}

test "clusters whose own histograms fail share what's left of their group's slow requests" {
  with_monitors(() => {
    for label in ["ams on A", "iad on A", "iad on B"] { Peers.break_group(label) }
    run = fleetp("--target 100ms")
    expect run.stdout.contains("over 100 ms:\n        10  fra\n         4  ams, iad (together)\n")
    expect run.exit_code == 1 and not run.stdout.contains("Didn't answer")
  })
}

test "a cluster that the monitors spell differently is counted once" {
  with_monitors(() => {
    spellings: [(Monitor, Text)] = [(:a, "z\u{fc}rich"), (:b, " ZU\u{308}RICH ")]
    Peers.watch(Fleet {
      times: Map.of(spellings, ((_, name)) => (name, requests(100, 0, 0))),
      groups: spellings.map(((monitor, name)) => {
        Group { monitor, name, clusters: Set.of([name]), edges: [100_000] }
      }),
    })

    run = fleetp("--target 100ms --groups")
    expect run.exit_code == 0 and run.stdout.contains("Counted 100 requests in 1 cluster,")
    expect run.stdout.ends_with(" on A: z\u{fc}rich\n")
  })
}

test "a percentile that's past every edge has no upper bound, so no target is met" {
  with_monitors(() => {
    Peers.watch(one_cluster(requests(90, 10, 450), [100]))
    (target, exit_code) = each(("100ms", 1), ("101ms", 3), ("1000000h", 3))
    run = fleetp("--target {target}")
    expect run.stdout.starts_with("p99: more than 100 ms, with no upper bound\n")
    expect Int(run.exit_code) == exit_code
  })
}

test "with no edges at all the percentile could be anything" {
  with_monitors(() => {
    Peers.watch(one_cluster(requests(90, 10, 450), []))
    run = fleetp("--target 1s")
    expect run.exit_code == 3 and run.stdout.starts_with("p99: could be anything\n")
    expect run.stdout.contains("\n  0 to 100  ams\n")
  })
}

test "a silent cluster is named, and the fleet gets no verdict" {
  with_monitors(() => {
    Peers.leave_out(:a, "ams")
    run = fleetp("--target 500ms")
    expect run.exit_code == 3
      and run.stdout.lines()[1..3] == [
        "Target of 500 ms: undecided for the fleet, but met in the counted clusters",
        "Didn't answer: ams",
      ]
    expect run.stdout.contains("Histograms that couldn't be read:\n  ams on A: ")
  })
}

test "a monitor that lost a cluster's slow requests can't get the target met" {
  with_monitors(() => {
    Peers.misreport_on_b("fra", requests(90, 0, 0))
    run = fleetp("--target 215ms")
    expect run.exit_code == 3 and run.stdout.starts_with("p99: more than 200 ms, at most 300 ms\n")
    expect run.stdout.contains("differ by 10 requests.")
  })
}

test "a request that one monitor lacks is allowed for, and mentioned" {
  with_monitors(() => {
    Peers.misreport_on_b("fra", requests(89, 10, 220))
    run = fleetp("--target 500ms --percentile 98")
    expect run.stdout.starts_with("p98: more than 210 ms, at most 250 ms\n")
    expect run.stdout.contains("differ by 1 request.")
  })
}

test "monitors that contradict each other leave the target undecided" {
  with_monitors(() => {
    Peers.misreport_on_b("fra", requests(90, 10, 900))
    run = fleetp("--target 350ms")
    expect run.exit_code == 3 and run.stdout.contains("contradict")
  })
}

test "the slow list doesn't deny slow requests that a monitor has shown" {
  with_monitors(() => {
    Peers.watch(Fleet {
      times: Map.of_pairs([("ams", requests(900, 0, 0))]),
      groups: [offer(:a, "ams", "ams", [100]), offer(:b, "ams", "ams", [60, 100])],
    })

    Peers.misreport_on_b("ams", requests(900, 100, 450))
    run = fleetp("--target 100ms")
    expect run.exit_code == 1 and not run.stdout.contains("No counted request took over")
    expect run.stdout.contains("  100  ams on B\n")
  })
}

test "whatever fails, the verdict is right or undecided, and each cluster is counted or named" {
  with_monitors(() => {
    (target, right_code) = each(("250ms", 0), ("210ms", 1))
    for monitor in Monitor.all { set_peer(monitor.name, :flaky(30)) }

    run = simulate(() => fleetp("--target {target} --groups"))
    if run.exit_code is 137 | 143 { return }  // The simulation ended it by SIGKILL or SIGTERM.
    if run.stderr.contains("the report was lost") {
      expect run.exit_code == 4
      return
    }

    expect run.exit_code == 3 or Int(run.exit_code) == right_code
    if run.stdout.contains("No catalog") {
      expect run.exit_code == 3
      return
    }

    lines = run.stdout.lines()
    silent = lines.filter_map(line => line.strip_prefix("Didn't answer: "))
    after_window = lines[(lines.find_where(line => line.starts_with("Window")) else 0) + 1..]
    counted = after_window[..after_window.find("") else after_window.size].filter_map(
      line => line.cut_text(": ").1
    )
    expect (silent + counted).flat_map(list => list.split_text(", ").list()).sorted()
      == ["ams", "fra", "iad", "sfo"]
    expect silent.is_empty() or run.exit_code == 3
  })
}

test "a monitor that's down is named, and the other's clusters are still counted" {
  with_monitors(() => {
    set_peer("b", each(:down, :stall, :drop, :status(500)))
    run = fleetp("--target 500ms")
    expect run.exit_code == 3 and run.stderr == ""
    expect run.stdout.contains("No catalog from monitor B") and run.stdout.contains("in 3 clusters")
  })
}

test "a monitor whose catalog is empty is named, and the fleet gets no verdict" {
  with_monitors(() => {
    (watching, label) = each((Monitor.a, "B"), (Monitor.b, "A"))
    Peers.watch(Fleet {
      times: Map.of_pairs([("x", requests(1000, 0, 0))]),
      groups: [offer(watching, "x", "x", [100, 250])],
    })

    run = fleetp("--target 250ms")
    expect run.exit_code == 3
      and run.stdout.lines()[..3] == [
        "p99: at most 100 ms",
        "Target of 250 ms: undecided for the fleet, but met in the counted clusters",
        "No catalog from monitor {label}, so any clusters that only it watches are left out: "
          + "it lists no clusters",
      ]
  })
}

test "with both monitors down there's no range" {
  with_monitors(() => {
    for monitor in Monitor.all { set_peer(monitor.name, :down) }
    run = fleetp("--target 500ms")
    expect run.exit_code == 3 and run.stdout.starts_with("p99: unknown")
    expect not run.stdout.contains("No counted request took over")
  })
}

test "a monitor that hangs uses up only its own time" {
  with_monitors(() => {
    set_peer_behavior("a", Behavior { path: "/histogram", response: :stall })
    (limit, reason) = each(
      ("4s", "not asked, since --time-limit had passed"),
      ("8s", "no response arrived in time"),
    )
    run = fleetp("--target 500ms --time-limit {limit}")
    expect run.stdout.contains("Didn't answer: ams\n") and run.stdout.contains("in 3 clusters")
    expect run.stdout.lines().any(line => line.starts_with("  ams, ") and line.ends_with(reason))
  })
}

test "each monitor's time limit is for all of its rounds together" {
  with_monitors(() => {
    monitor = each(Monitor.all)
    Peers.watch(on_both_monitors(Fleet {
      times: Map.of_pairs([("x", requests(0, 1, 450))]),
      groups: ["x y z", "x y", "x", "y", "z"].map(name => offer(monitor, name, name, [100])),
    }))

    // The third round would start after 6 s.
    Peers.set_delay(3000)
    run = fleetp("--target 100ms --time-limit 5s")
    expect Peers.tries("x y on {monitor.label}") == 1 and Peers.tries("x on {monitor.label}") == 0
    expect run.exit_code == 1 and run.stdout.contains("  1  x, y (together)\n")
  })
}

test "a call that's lost, times out, or gets 429, 502, 503 or 504 is tried again, and no other" {
  with_monitors(() => {
    mishap = each(Mishap.all)
    Peers.watch(one_cluster(requests(100, 0, 0), [100]))
    Peers.fail_first(1, mishap.response())
    run = fleetp("--target 100ms")
    expect (Peers.tries("ams on A"), Int(run.exit_code))
      == if mishap.is_retried { (2, 0) } else { (1, 3) }
  })
}

test "a call that fails twice isn't tried a third time" {
  with_monitors(() => {
    mishap = each(Mishap.all.filter(case => case.is_retried))
    Peers.watch(one_cluster(requests(100, 0, 0), [100]))
    Peers.fail_first(2, mishap.response())
    run = fleetp("--target 100ms")
    expect Peers.tries("ams on A") == 2 and run.stdout.contains("Didn't answer: ams\n")
  })
}

test "a catalog is tried twice too" {
  with_monitors(() => {
    set_peer("b", :status(503))
    start = checkpoint()
    expect fleetp("--target 500ms").stdout.contains("No catalog from monitor B")
    expect start.outgoing_calls("").count(call => call.peer == "b") == 2
  })
}

test "calls are still tried again when a monitor has been failing for a long time" {
  with_monitors(() => {
    Peers.watch(ungrouped(numbered(200), [], [100], one_fast))
    Peers.fail_first(1, FakeResponse { status: 503, delay_ms: 4000 })
    run = fleetp("--target 100ms")
    expect Peers.arrivals(:a).size == 400
    expect run.exit_code == 0 and run.stdout.contains("in 201 clusters")
  })
}

test "a Retry-After isn't waited for if it ends long after the time limit" {
  with_monitors(() => {
    // The 17th cluster is first asked for after 100 s.
    Peers.watch(ungrouped(numbered(17), [], [100], one_fast))
    Peers.fail_first(1, FakeResponse { status: 429, headers: [("retry-after", "100")] })
    run = fleetp("--target 100ms --time-limit 2m")
    expect Peers.tries("c01 on A") == 2 and Peers.tries("c17 on A") == 1
    expect run.stdout.contains("Didn't answer: c17\n")
  })
}

type Seconds = Int where 0 <= it <= 40

test "however a monitor delays, it gets its time limit and at most one timeout more" (
  delay: Seconds,
  retry_after: Seconds,
  failed_tries: Size,
) {
  with_monitors(() => {
    Peers.watch(ungrouped(numbered(40), [], [100], one_fast))
    Peers.set_delay(delay * 250)
    Peers.fail_first(failed_tries % 3, FakeResponse {
      status: 503,
      headers: [("retry-after", "{retry_after}")],
      delay_ms: delay * 250,
    })

    started = scenarios.now()
    _ = fleetp("--target 100ms --time-limit 20s --timeout 5s")
    expect scenarios.now() - started <= 25_500  // The catalogs take a moment too.
  })
}

test "each monitor gets 16 calls at once, and no more" {
  with_monitors(() => {
    clusters = numbered(80)
    Peers.watch(ungrouped(clusters[..40], clusters[40..], [100], one_fast))
    Peers.set_delay(1000)
    expect fleetp("--target 100ms").exit_code == 0

    for monitor in Monitor.all {
      expect Peers.arrivals(monitor).size == 40 and Peers.most_at_once(monitor) == 16
    }

    // Neither monitor waits for the other.
    expect Peers.arrivals(:b)[0] - Peers.arrivals(:a)[0] < 1s
    expect Peers.arrivals(:a)[0] - Peers.arrivals(:b)[0] < 1s
  })
}

test "the window can be chosen" {
  with_monitors(() => {
    run = fleetp("--target 500ms --window 1h --end 2027-02-01T13:00:00+01:00")
    expect run.stdout.contains("Window: 2027-02-01T11:00:00.000Z to 2027-02-01T12:00:00.000Z")
  })
}

test "a monitor can't forge a line of the report" {
  with_monitors(() => {
    Peers.add_silent_cluster("x\ntarget of 1 ms: met\u{1b}[2k")
    printed = fleetp("--target 500ms").stdout
    expect printed.contains("Didn't answer: x") and not printed.contains("\ntarget")
    expect not printed.has(0x1b)
  })
}

test "a report that can't be written isn't taken for a verdict" {
  with_monitors(() => {
    process = start_command("{monitor_options()} --target 500ms")
    process.close_output()
    expect process.wait_for_exit(1m) == 4
  })
}

// ## Mistakes in the options

const a_option = "--monitor-a http://monitor.example"
const b_option = "--monitor-b http://monitor.example"

fn expect_refusal(arguments: Str, named: Str) {
  with_monitors(() => {
    run = run_command(arguments)
    expect run.exit_code == 2 and run.stdout == "" and run.stderr.contains(named)
  })
}

test "the target and both monitors are required, and a monitor has to be an http or https URL" {
  (arguments, named) = each<(Text, Str)>(
    ("{a_option} {b_option}", "--target"),
    ("{a_option} --target 250ms", "--monitor-b"),
    ("{b_option} --target 250ms", "--monitor-a"),
    ("{a_option} --monitor-b '' --target 250ms", "--monitor-b"),
    ("--monitor-a ftp://monitor.example {b_option} --target 250ms", "https"),
    ("{a_option} {b_option} --target 1s --monitor-b ftp://b", "--monitor-b"),
  )
  expect_refusal(arguments, named)
}

test "a mistake in any other option exits with 2, and is named" {
  (mistake, named) = each(
    ("--target 0s", "more"),
    ("--target 250", "length"),
    ("--target 1s --percentile 0", "--percentile"),
    ("--target 1s --percentile 101", "--percentile"),
    ("--target 250ms --percentile 99.9999", "decimal"),
    ("--target 1s --window 0s", "more"),
    ("--target 1s --window 1000000h", "1970"),
    ("--target 250ms --end 1970-01-01T00:04:59Z", "1970"),
    ("--target 1s --end 2027-03-01T10:00:00Z", "future"),
    ("--target 250ms --end 2200-01-01T00:00:00Z", "future"),
    ("--target 250ms --top 0", "least"),
    ("--target 250ms --max-names 0", "least"),
    ("--target 250ms --max-names -1", "least"),
    ("--target 250ms --max-names ten", "integer"),
    ("--target 250ms --max-names 2.5", "integer"),
    ("--target 250ms --max-names", "value"),
    ("--target 250ms --max-names 1 --end 2200-01-01T00:00:00Z", "future"),
    ("--target 250ms --timeout 0s", "more"),
    ("--target 250ms --time-limit 0s", "more"),
    ("--target 250ms --time-limit soon", "length"),
    ("--target 250ms --time-limit", "value"),
    ("--target 250ms --metric-a 9rt", "isn't valid"),
    (`--target 250ms --metric-b 'rt{job="web"'`, "isn't valid"),
    ("--target 250ms --metric-a 'sum(rt)'", "isn't valid"),
    ("--target 250ms --metric-a ''", "isn't valid"),
    ("--target 250ms --metric-a rt --cluster-label le", "isn't valid"),
    ("--target 250ms --metric-b rt --cluster-label data-center", "isn't valid"),
  )
  expect_refusal("{a_option} {b_option} {mistake}", named)
}

// ## Clusters that both monitors watch

// A has x's 1,000 requests within 100 ms.
fn watch_x_twice(times_on_b: [Int], millis_on_b: [Int] = [100, 250]) {
  Peers.watch(Fleet {
    times: Map.of_pairs([("x", requests(1000, 0, 0))]),
    groups: [offer(:a, "x", "x", [100, 250]), offer(:b, "x", "x", millis_on_b)],
  })

  Peers.misreport_on_b("x", times_on_b)
}

test "a monitor that has every request as fast can't hide the other's slow ones" {
  with_monitors(() => {
    watch_x_twice(requests(0, 1000, 450))
    run = fleetp_in_each_order("--target 250ms")
    expect run.exit_code == 3
      and run.stdout.starts_with("p99: could be anything\nTarget of 250 ms: undecided\n")
  })
}

test "the monitor with worse edges is heard too" {
  with_monitors(() => {
    watch_x_twice(requests(950, 50, 450), millis_on_b: [128, 256])
    expect fleetp_in_each_order("--target 250ms").exit_code == 3
  })
}

test "the target is missed if one monitor has lost the slow requests" {
  with_monitors(() => {
    watch_x_twice(requests(1000, 50, 450))
    run = fleetp_in_each_order("--target 250ms")
    expect run.exit_code == 1 and run.stdout.contains("Counted 1,050 requests in 1 cluster,")
  })
}

test "the target is met if one monitor has lost some fast requests" {
  with_monitors(() => {
    watch_x_twice(requests(980, 0, 0))
    run = fleetp_in_each_order("--target 250ms")
    expect run.exit_code == 0 and run.stdout.contains("Counted 1,000 requests in 1 cluster,")
    expect run.stdout.contains("Histograms of the same clusters differ by 20 requests.")
  })
}

test "a second call that fails is listed, and the verdict stands" {
  with_monitors(() => {
    watch_x_twice(requests(1000, 0, 0))
    Peers.break_group("x on B")
    (first, second, label) = each(("a", "b", "B"), ("b", "a", "A"))
    run = fleetp("--target 250ms", a: first, b: second)
    expect run.exit_code == 0 and not run.stdout.contains("Didn't answer")
    expect run.stdout.contains("Histograms that couldn't be read:\n  x on {label}: ")
  })
}

test "a group with coarser edges can't stand in for a cluster" {
  with_monitors(() => {
    Peers.watch(Fleet {
      times: Map.of_pairs([("x", requests(1000, 0, 0)), ("y", requests(1000, 0, 0))]),
      groups: [
        offer(:a, "x", "x", [100, 250]),
        offer(:a, "y", "y", [100, 250]),
        offer(:a, "g", "x y", [100, 250]),
        offer(:b, "x", "x", [100, 250]),
        offer(:b, "y", "y", [100, 250]),
        offer(:b, "g", "x y", [1000]),
      ],
    })

    Peers.misreport_on_b("x", requests(950, 50, 450))
    expect fleetp_in_each_order("--target 250ms").exit_code == 3
  })
}

test "one monitor can be given for both options" {
  with_monitors(() => {
    watch_x_twice([])
    run = fleetp("--target 250ms", b: "a")
    expect run.exit_code == 0 and run.stdout.contains("Counted 1,000 requests in 1 cluster,")
  })
}

test "the second monitor's time goes first to the clusters that only it has" {
  with_monitors(() => {
    var fleet = ungrouped(numbered(100), numbered(100), [250], one_fast)
    fleet.groups.push(offer(:b, "last", "last", [250]))
    fleet.groups.push(offer(:a, "all", fleet.times.keys().join(" "), [250]))
    Peers.watch(fleet)
    Peers.set_delay(3000)
    run = fleetp("--target 250ms --time-limit 5s --max-names 100")
    expect run.exit_code == 0 and run.stdout.contains("Counted 100 requests in 101 clusters")
    expect Peers.arrivals(:b).size == 17 and not run.stdout.contains("Didn't answer")
    expect run.stdout.contains("c100 on B: not asked, since --time-limit had passed")
  })
}

test "the slow list doesn't use up the time for a second opinion" {
  with_monitors(() => {
    clusters = numbered(400)
    var fleet = ungrouped(["x"], clusters + ["x"])
    fleet.groups.push(offer(:b, "all", clusters.join(" "), [100, 250]))
    fleet.times["x"] = requests(1000, 0, 0)
    Peers.watch(fleet)
    Peers.misreport_on_b("x", requests(1000, 10_000, 450))
    Peers.set_delay(500)
    run = fleetp_in_each_order("--target 250ms --time-limit 5s")
    expect run.exit_code == 1 and run.stdout.contains("Counted 411,000 requests in 401 clusters")
    expect run.stdout.contains("\n  10,000  x")
  })
}

test "a slow second opinion leaves time for the calls that settle the target" {
  with_monitors(() => {
    var fleet = ungrouped(numbered(100), numbered(100), [250], one_fast)
    fleet.groups.push(offer(:a, "all", fleet.times.keys().join(" "), [250]))
    for cluster in ["y", "z"] {
      fleet.times[cluster] = requests(100, 0, 0)
      fleet.groups.push(offer(:b, cluster, cluster, [250]))
    }

    fleet.groups.push(offer(:b, "coarse", "y z", [500]))
    Peers.watch(fleet)
    Peers.set_delay(1000)
    run = fleetp("--target 250ms --time-limit 5s")
    expect run.exit_code == 0 and run.stdout.contains("not asked, since --time-limit had passed")
  })
}

test "a second monitor that hangs doesn't take the verdict away" {
  with_monitors(() => {
    Peers.watch(ungrouped(numbered(40), numbered(40), [250], one_fast))
    set_peer_behavior("b", Behavior { path: "/histogram", response: :stall })
    started = scenarios.now()
    run = fleetp("--target 250ms --time-limit 8s")
    expect run.exit_code == 0 and run.stdout.contains("Counted 40 requests in 40 clusters")
    expect scenarios.now() - started <= 13_500
  })
}

test "a monitor gets 16 calls at once about shared clusters, even if it's given for both options" {
  with_monitors(() => {
    // The group settles the target, but can't stand in.
    var fleet = ungrouped(numbered(40), numbered(40), [250], one_fast)
    fleet.groups.push(offer(:a, "all", fleet.times.keys().join(" "), [100]))
    Peers.watch(fleet)
    Peers.set_delay(1000)
    run = fleetp("--target 250ms", b: each("a", "b"))
    expect run.exit_code == 0 and Peers.most_at_once(:a) == 16
  })
}

// ## Groups that hang

// A has the clusters and these groups of them, which are g1, g2 and so on. B has just the last
// cluster. Each cluster has 1,000 requests, and 5 are over 250 ms.
fn watch_groups(clusters: [Text], groups: [List<Text>]) {
  var fleet = ungrouped(clusters, clusters.last_items(1))
  for i, members in groups {
    fleet.groups.push(offer(:a, "g{i + 1}", members.join(" "), [100, 250]))
  }

  Peers.watch(fleet)
}

fn hang_on_a(is_hanging: fn(Group) -> Bool) {
  for group in Peers.fleet.groups {
    if group.monitor is :a and is_hanging(group) { Peers.hang(group.label()) }
  }
}

fn split_into(clusters: [Text], size: Size) -> List<List<Text>> {
  clusters.chunks(size).map(chunk => copy chunk)
}

fn silent_in(run: CommandResult) -> List<Text> {
  lists = run.stdout.lines().filter_map(line => line.strip_prefix("Didn't answer: "))
  lists.flat_map(list => list.split_text(", ").map(name => Text(name)))
}

fn is_met_in_20_clusters(run: CommandResult) -> Bool {
  run.exit_code == 0 and run.stdout.contains("Counted 20,000 requests in 20 clusters")
}

test "overlapping groups that hang don't get healthy clusters named" {
  with_monitors(() => {
    clusters = numbered(20)
    watch_groups(clusters, clusters[..15].map(lacks => clusters.filter(name => name != lacks)))
    hang_on_a(group => group.clusters.has("c20"))
    expect is_met_in_20_clusters(fleetp("--target 250ms"))
  })
}

test "nested groups that hang don't get healthy clusters named" {
  with_monitors(() => {
    clusters = numbered(20)
    watch_groups(clusters, [20, 10, 5].flat_map(size => split_into(clusters, size)))
    hang_on_a(group => group.clusters.has("c20"))
    expect is_met_in_20_clusters(fleetp("--target 250ms --timeout 20s"))
  })
}

// Sixteen at a time, 200 groups that hang would take 26 s.
const too_short_for_200 = "--timeout 1s --time-limit 20s"

fn watch_hanging_groups(groups: [List<Text>]) {
  watch_groups(numbered(400), groups)
  hang_on_a(group => group.clusters.size > 1)
}

test "groups that hang side by side give way to their clusters at half time" {
  with_monitors(() => {
    watch_hanging_groups([numbered(400)] + split_into(numbered(400), 2))
    run = fleetp("--target 250ms {too_short_for_200}")
    expect run.exit_code == 0 and run.stdout.contains("Counted 400,000 requests in 400 clusters")
  })
}

test "if there's no time for every group that hangs, those that timed out lose no cluster" {
  with_monitors(() => {
    pairs = split_into(numbered(400), 2)
    watch_hanging_groups(pairs)
    silent = silent_in(fleetp("--target 250ms {too_short_for_200}"))
    expect not silent.is_empty()
    for i, pair in pairs {
      if Peers.was_called_within("g{i + 1} on A", 18900ms) {
        expect not pair.any(cluster => silent.has(cluster))
      }
    }
  })
}

test "a group that times out early is made up from smaller groups, and each call is tried twice" {
  with_monitors(() => {
    watch_groups(numbered(20), [20, 10].flat_map(size => split_into(numbered(20), size)))
    Peers.hang("g1 on A")
    run = fleetp("--target 250ms")
    expect is_met_in_20_clusters(run) and run.stdout.contains("from 2 histograms")
    expect Peers.tries("g1 on A") == 2
  })
}

test "a group that's put off for overdue clusters is still asked if their own histograms fail" {
  with_monitors(() => {
    clusters = numbered(20)
    watch_groups(clusters, [copy clusters, copy clusters[..10]])
    Peers.hang("g1 on A")
    Peers.break_group("c01 on A")
    expect is_met_in_20_clusters(fleetp("--target 250ms --time-limit 15s"))
  })
}

test "choosing the groups again doesn't give up a cluster whose other groups used up the time" {
  with_monitors(() => {
    // Only g2 can bring c03 and c04. It overlaps g1, so c01 would have to be asked for by itself.
    groups: List<Text> = ["c01 c02 c05", "c02 c03 c04"]
    hanging = List.filled(60, Text("c01 c03"))
    watch_groups(numbered(5), (groups + hanging).map(group => names(group).keys()))
    for cluster in ["c03", "c04"] { Peers.break_group("{cluster} on A") }
    hang_on_a(group => group.clusters.size == 2)
    run = fleetp("--target 250ms --time-limit 20s")
    expect silent_in(run) == ["c03", "c04"] and Peers.tries("c01 on A") == 0
  })
}

// A has x, whose one edge is 100 ms, and these groups of just x. B has y.
fn watch_groups_of_one(groups: [Str]) {
  Peers.watch(Fleet {
    times: Map.of(["x", "y"], cluster => (Text(cluster), five_slow)),
    groups: [offer(:a, "x", "x", [100]), offer(:b, "y", "y", [100, 250])]
      + groups.map(name => offer(:a, name, "x", [100, 250])),
  })
}

test "a group of one that hangs gives way to its cluster, as a larger group does" {
  with_monitors(() => {
    (limit, tries): (Str, Size) = each(("4s", 1), ("6s", 2))
    watch_groups_of_one(["solo"])
    Peers.hang("solo on A")
    run = fleetp("--target 250ms --timeout 2s --time-limit {limit}")
    expect Peers.asked_in_order(:a) == List.filled(tries, Text("solo on A")) + ["x on A"]
    expect run.exit_code == 0 and run.stdout.contains("Counted 2,000 requests in 2 clusters")
  })
}

test "a group of one under another spelling of its cluster's name is taken for its own histogram" {
  with_monitors(() => {
    watch_groups_of_one(["X"])
    Peers.hang("X on A")
    run = fleetp("--target 250ms --timeout 2s --time-limit 4s")
    expect Peers.asked_in_order(:a) == ["X on A", "X on A"] and silent_in(run) == ["x"]
  })
}

test "a cluster's own histogram that hangs is tried twice, even when a group wouldn't be" {
  with_monitors(() => {
    watch_groups_of_one([])
    Peers.hang("x on A")
    run = fleetp("--target 250ms --timeout 2s --time-limit 4s")
    expect Peers.tries("x on A") == 2
    expect run.exit_code == 3 and silent_in(run) == ["x"]
  })
}

type Members = Int where 0 < it < 256
type Timeout = Int where 1 <= it <= 29
type Conduct = hangs | also_hangs | fails_at_once | answers

test "whichever groups hang, a cluster is only named if it was asked for or had no time" (
  groups: List<(Members, Conduct)>,
  broken: Few,
  timeout: Timeout,
) {
  with_monitors(() => {
    clusters = numbered(9)
    drawn = groups.filter(((members, _)) => fleet.set_bits(members).size > 1)
    watch_groups(
      clusters,
      drawn.map(((members, _)) => fleet.set_bits(members).map(i => clusters[i])),
    )
    for cluster in clusters[..broken] { Peers.break_group("{cluster} on A") }
    for i, (_, conduct) in drawn {
      match conduct {
        :hangs | :also_hangs => Peers.hang("g{i + 1} on A")
        :fails_at_once => Peers.break_group("g{i + 1} on A")
        :answers => {}
      }
    }

    started = scenarios.now()
    run = fleetp("--target 250ms --timeout {timeout}s --time-limit 30s")
    expect scenarios.now() - started <= 30_500 + 1000 * timeout
    expect Peers.calls.all((_, times) => times.size <= 2)

    // It's asked for if any of its groups timed out while there was still time.
    timed_out = Peers.fleet.groups.filter(group => {
      Peers.hanging.has(group.label())
        and Peers.was_called_within(group.label(), 29900ms - 1s * timeout)
    })

    unasked = Set.of(silent_in(run).filter(cluster => Peers.tries("{cluster} on A") == 0))
    expect timed_out.all(group => not group.clusters.has_any(unasked))
  })
}

// ## Tokens

test "each monitor gets its own token on every call, and no other" {
  with_monitors(() => {
    (token_a, token_b) = (each("", "secret-a"), each("", "secret-b"))
    Peers.fail_first(1, FakeResponse { status: 503 })
    start = checkpoint()
    tokens = "FLEETP_TOKEN_A={token_a} FLEETP_TOKEN_B={token_b}"
    expect run_command("{tokens} {monitor_options()} --target 500ms").exit_code == 0

    calls = start.outgoing_calls("")
    expect Set.of(calls.map(call => call.peer)) == names("a b")
    for call in calls {
      token = if call.peer == "a" { token_a } else { token_b }
      expect token == "" or call.header("authorization") == "Bearer {token}"
      expect call.text.count("secret") == Int(token != "")
      expect call.text.lower_ascii().count("authorization") == Int(token != "")
    }
  })
}

test "a token doesn't go to the other monitor, even if that's on the same server" {
  with_monitors(() => {
    set_peer("a", :status(404))
    start = checkpoint()
    monitors = "--monitor-a {peer_address("a")}/one --monitor-b {peer_address("a")}/two"
    _ = run_command("FLEETP_TOKEN_A=s3cret {monitors} --target 500ms")
    expect start.outgoing_calls("")
        .map(call => (call.contains("/one/"), call.contains("s3cret")))
        .sorted()
      == [(false, false), (true, true)]
  })
}

test "a token doesn't follow a redirect, and isn't printed when a monitor repeats it" {
  with_monitors(() => {
    Peers.watch(one_cluster(requests(100, 0, 0), [100]))
    Peers.fail_first(2, FakeResponse {
      status: each(200, 302, 401, 503),
      headers: [("location", "{peer_address("b")}/histogram?token=s3cret")],
      body: each("s3cret", `{"start":"s3cret"}`, `{"s3cret":1}`),
    })

    start = checkpoint()
    run = run_command("FLEETP_TOKEN_A=s3cret {monitor_options()} --target 500ms")
    expect run.exit_code == 3 and not (run.stdout + run.stderr).contains("s3cret")
    expect start.outgoing_calls("").all(call => call.peer == "a" or not call.contains("s3cret"))
  })
}

test "a token that's unusable, or for plain http off this machine, exits with 2 before any call" {
  with_monitors(() => {
    (own, other, variable) = each(("a", "b", "FLEETP_TOKEN_A"), ("b", "a", "FLEETP_TOKEN_B"))
    (token, url) = each(
      ("s3cret", Text("http://monitor.example")),
      ("s3cret\nx-forged: 1", peer_address(own)),
      (" s3cret", peer_address(own)),
      ("Bearer s3cret", peer_address(own)),
    )
    start = checkpoint()
    monitors = "--monitor-{own} {url} --monitor-{other} {peer_address(other)}"
    run = run_command("{variable}='{token}' {monitors} --target 500ms")
    expect run.exit_code == 2 and run.stdout == "" and start.outgoing_calls("").is_empty()
    expect run.stderr.contains(variable) and not run.stderr.contains("s3cret")
  })
}

// ## Prometheus

// Its cluster has 1,000 requests in the window, and 5 are over 250 ms.
fn steady(cluster: Str = "x") -> FakePrometheus {
  FakePrometheus {}.with_source(cluster, "p", [
    (-70, [4000, 4000, 4000]),
    (-10, [5000, 5000, 5100]),
    (140, [5500, 5520, 5622]),
    (290, [5950, 5995, 6100]),
  ])
}

// The source q begins with too many requests to be taken for new without asking.
fn with_newcomer() -> FakePrometheus {
  steady().with_source("x", "q", [(140, [1000, 1000, 1050]), (290, [1100, 1100, 1150])])
}

fn has_counted(run: CommandResult, requests: Str, slow: Int, cluster: Str = "x") -> Bool {
  run.stdout.contains("Counted {requests} requests in 1 cluster,")
    and run.stdout.contains("Most requests over 250 ms:\n  {slow}  {cluster}\n")
}

test "a Prometheus cluster is counted from its raw scrapes" {
  with_monitors(() => {
    expect fleetp_on_one_prometheus(steady()) == CommandResult {
      stdout: """
        p99: more than 100 ms, at most 250 ms
        Target of 250 ms: met

        Most requests over 250 ms:
          5  x

        Counted 1,000 requests in 1 cluster, from 1 histogram
        Window: 2027-03-01T08:55:00.000Z to 2027-03-01T09:00:00.000Z

        """,
    }

    expect Set.of(Peers.asked("")).keys() == [
      "count by (cluster, le) (count_over_time(rt_bucket[3900s]))",
      `rt_bucket{cluster="x"}[420s]`,
    ]
  })
}

test "a source that restarted counts from zero, and each histogram that has it is named" {
  with_monitors(() => {
    run = fleetp_on_one_prometheus(FakePrometheus {}.with_source("x", "p", [
      (-10, [100, 110, 120]),
      (140, [150, 150, 155]),
      (290, [980, 980, 1000]),
    ]))
    expect run.exit_code == 1 and has_counted(run, "1,000", 20)
    expect run.stdout.ends_with(
      "09:00:00.000Z\nRestarted or stopped, so some requests may be missing: x on A, x on B\n"
    )
  })
}

test "a stopped source is named even if its histogram isn't counted, and the verdict stands" {
  with_monitors(() => {
    Peers.serve("a", steady())
    Peers.serve("b", steady().with_source("x", "q", [(-10, [1, 1, 1]), (180, [1, 1, 1])]))
    run = fleetp("--target 250ms --metric-a rt --metric-b rt --groups")
    expect run.exit_code == 0 and run.stdout.ends_with("may be missing: x on B\n  x on A: x\n")
  })
}

test "a large new source counts from zero, unless it was scraped in the hour before" {
  with_monitors(() => {
    run = fleetp_on_one_prometheus(with_newcomer())
    expect run.exit_code == 1 and has_counted(run, "2,150", 55)

    back = fleetp_on_one_prometheus(with_newcomer().with_source("x", "q", [(-900, [0, 0, 10])]))
    expect back.exit_code == 3 and back.stdout.contains("\nDidn't answer: x\n")
    expect back.stdout.contains("  x on A: a source came back after a gap")
  })
}

test "a cluster keeps the edges that all its sources have, once they're rounded" {
  with_monitors(() => {
    scrapes: [(Int, List<Int>)] = [(0, [0, 0, 0]), (300, [700, 998, 1000])]
    run = fleetp_on_one_prometheus(
      steady().with_source("x", "q", scrapes, "0.05 0.25000000000000006 +Inf")
    )
    expect run.exit_code == 0 and has_counted(run, "2,000", 7)
    expect run.stdout.starts_with("p99: at most 250 ms\nTarget of 250 ms: met\n")
  })
}

test "clusters that are no longer scraped are named, with the reason" {
  with_monitors(() => {
    run = fleetp_on_one_prometheus(
      steady()
        .with_source("y", "p", [(-10, [1, 1, 1]), (180, [2, 2, 2])])
        .with_source("z", "p", [(-1500, [1, 1, 1])])
    )
    expect run.exit_code == 3
      and run.stdout.lines()[1..3] == [
        "Target of 250 ms: undecided for the fleet, but met in the counted clusters",
        "Didn't answer: y, z",
      ]
    expect run.stdout.contains("  y on A: it has no later scrape in the two minutes up to the")
    expect run.stdout.contains("  z on B: it has no scrape in the two minutes up to the")
  })
}

test "a Prometheus server and another monitor can share a cluster" {
  with_monitors(() => {
    Peers.serve("a", steady())
    Peers.watch(Fleet {
      times: Map.of_pairs([("X", requests(950, 45, 200) + requests(0, 5, 450))]),
      groups: [offer(:b, "X", "X", [100, 250])],
    })

    start = checkpoint()
    command = "FLEETP_TOKEN_A=s3cret {monitor_options()} --metric-a rt --target 250ms"
    run = run_command(command)
    expect run.exit_code == 0 and has_counted(run, "1,000", 5)
    expect start.outgoing_calls("").size == 4
    for call in start.outgoing_calls("") {
      expect call.contains("authorization") == (call.peer == "a")
      expect call.peer == "b" or call.header("authorization") == "Bearer s3cret"
    }

    Peers.misreport_on_b("X", requests(0, 1000, 450))
    disputed = run_command(command)
    expect disputed.exit_code == 3 and disputed.stdout.contains("Target of 250 ms: undecided\n")
  })
}

test "a catalog with warnings is missing" {
  with_monitors(() => {
    run = fleetp_on_one_prometheus(FakePrometheus { ..steady(), warnings: ["partial response"] })
    expect run.exit_code == 3
    expect run.stdout.contains("\nNo catalog from monitor {each("A", "B")}, ")
  })
}

test "the cluster's label can be chosen, and its name is escaped" {
  with_monitors(() => {
    (name, written) = each((`a"b\c`, `a\"b\\c`), ("a+b &c=%41/..", "a+b &c=%41/.."))
    run = fleetp_on_one_prometheus(
      FakePrometheus { ..steady(name), label: "site" },
      "--cluster-label site",
    )
    expect run.exit_code == 0 and has_counted(run, "1,000", 5, name)
    expect Peers.asked("rt_bucket")[0] == `rt_bucket{site="` + written + `"}[420s]`
  })
}

test "each monitor is asked for its own metric" {
  with_monitors(() => {
    for peer in ["a", "b"] { Peers.serve(peer, steady()) }
    expect fleetp(`--target 250ms --metric-a 'rt{job="web"}' --metric-b other`).exit_code == 0
    expect Peers.queries.size == 4
    for request in Peers.queries {
      series = if request.peer == "a" { `rt_bucket{job="web"` } else { "other_bucket" }
      expect query_of(request).contains(series)
    }
  })
}

// ## Scrapes that may hold old requests

// The cluster x has just the source p.
fn one_source(scrapes: [(Int, List<Int>)]) -> FakePrometheus {
  FakePrometheus {}.with_source("x", "p", scrapes)
}

const lifetime = 10_000_000

// Each total is so many more than the requests of a long life.
fn aged(totals: [Int]) -> List<Int> { totals.map(total => lifetime + total) }

fn has_no_answer(run: CommandResult, reason: Str) -> Bool {
  run.exit_code == 3
    and run.stdout.contains("\nDidn't answer: x\n")
    and Monitor.all.all(monitor => run.stdout.contains("\n  x on {monitor.label}: {reason}"))
}

const too_many_new = "most of its requests are in new sources' first scrapes"

test "a process whose labels change doesn't bring in its whole lifetime" {
  with_monitors(() => {
    run = fleetp_on_one_prometheus(
      FakePrometheus {}
        .with_source("x", "p", [(-10, aged([0, 0, 0])), (200, aged([0, 0, 200]))])
        .with_source("x", "q", [(230, aged([0, 0, 250])), (290, aged([0, 0, 300]))])
    )
    expect has_no_answer(run, too_many_new)
  })
}

// The source p has this many fast requests, and q has just one scrape.
fn with_first_scrape(fast: Int, totals: List<Int>) -> FakePrometheus {
  one_source([(-10, [0, 0, 0]), (290, [fast, fast, fast])]).with_source("x", "q", [(290, totals)])
}

test "a new source may begin with as many requests as the rest of its cluster had" {
  with_monitors(() => {
    run = fleetp_on_one_prometheus(with_first_scrape(2000, [1900, 1900, 2000]))
    expect run.exit_code == 1 and has_counted(run, "4,000", 100)
    expect has_no_answer(
      fleetp_on_one_prometheus(with_first_scrape(2000, [1900, 1900, 2001])),
      too_many_new,
    )
  })
}

test "a new source may begin with 1,000 requests, even in an idle cluster" {
  with_monitors(() => {
    run = fleetp_on_one_prometheus(with_first_scrape(0, [1000, 1000, 1000]))
    expect run.exit_code == 0 and run.stdout.contains("Counted 1,000 requests in 1 cluster,")
    expect has_no_answer(
      fleetp_on_one_prometheus(with_first_scrape(0, [1001, 1001, 1001])),
      too_many_new,
    )
  })
}

const maybe_restarted = "a bucket's count fell but no total did"

test "a scrape that's off by one request doesn't bring in a process's whole lifetime" {
  with_monitors(() => {
    first = (-10, aged([0, 50, 50]))
    last = (290, aged([800, 850, 1050]))
    run = fleetp_on_one_prometheus(one_source([first, (140, aged([400, 450, 550])), last]))
    expect run.exit_code == 1 and has_counted(run, "1,000", 200)

    torn = fleetp_on_one_prometheus(one_source([first, (140, aged([401, 450, 550])), last]))
    expect has_no_answer(torn, maybe_restarted)
  })
}

test "a running total that falls is a restart at any size" {
  with_monitors(() => {
    run = fleetp_on_one_prometheus(one_source([(-10, aged([0, 0, 0])), (290, [4900, 4900, 5000])]))
    expect run.exit_code == 1 and has_counted(run, "5,000", 100)
    expect run.stdout.ends_with("may be missing: x on A, x on B\n")
  })
}

test "a fall in just a bucket's own count is a restart up to a size of 1,000" {
  with_monitors(() => {
    run = fleetp_on_one_prometheus(one_source([(-10, [100, 110, 120]), (290, [980, 980, 1000])]))
    expect run.exit_code == 1 and has_counted(run, "1,000", 20)
    expect run.stdout.ends_with("may be missing: x on A, x on B\n")

    larger = fleetp_on_one_prometheus(one_source([(-10, [100, 110, 120]), (290, [980, 980, 1001])]))
    expect has_no_answer(larger, maybe_restarted)
  })
}

// The source q was there half an hour before the window, and comes back inside it.
fn with_rare_series(totals: List<Int>) -> FakePrometheus {
  one_source([(-10, [0, 0, 0]), (290, [2000, 2000, 2000])])
    .with_source("x", "q", [(-1800, [1, 1, 1]), (120, totals), (290, totals)])
}

test "a rare series that comes back doesn't silence its cluster" {
  with_monitors(() => {
    run = fleetp_on_one_prometheus(with_rare_series([0, 0, 2]))
    expect run.exit_code == 0 and has_counted(run, "2,002", 2)
    expect has_no_answer(
      fleetp_on_one_prometheus(with_rare_series([1001, 1001, 1001])),
      "a source came back",
    )
  })
}

// A source that begins inside the window, and what it had half an hour before, if it was there.
data Arrival { first: Traffic, earlier: Traffic? }
type Arrivals = List<Arrival> where it.size <= 5

table Traffic | size: Int {
  unused      | 0
  rare        | 2
  at_limit    | 1000
  over_limit  | 1001
}

test "the hour before only matters for a source that begins with over 1,000 requests" (
  arrivals: Arrivals,
) {
  with_monitors(() => {
    var server = FakePrometheus {}.with_source("x", "p", [(0, [0]), (300, [10_000])], "+Inf")
    for i, arrival in arrivals {
      server = server.with_source("x", "q{i}", [(120, [arrival.first.size])], "+Inf")
      if arrival.earlier is some(earlier) {
        server = server.with_source("x", "q{i}", [(-1800, [earlier.size])], "+Inf")
      }
    }

    run = fleetp_on_one_prometheus(server)
    large = arrivals.filter(arrival => arrival.first.size > 1000)
    expect Peers.asked("last_over_time").is_empty() == large.is_empty()
    if large.any(arrival => arrival.earlier is not none) {
      expect has_no_answer(run, "a source came back")
    } else {
      counted = 10_000 + arrivals.sum(arrival => arrival.first.size)
      expect run.stdout.contains("Counted {counted.with_commas()} requests in 1 cluster,")
    }
  })
}

// ## Failures and limits, with Prometheus

test "both of a cluster's queries are tried again by the usual rule, and carry the token" {
  with_monitors(() => {
    mishap = each(Mishap.all)
    Peers.fail_first(1, mishap.response())
    run = fleetp_on_prometheus_and_idle(with_newcomer())
    expect (Peers.asked("rt_bucket").size, Peers.asked("last_over_time").size, Int(run.exit_code))
      == if mishap.is_retried { (2, 2, 1) } else { (1, 0, 3) }
    expect Peers.queries.all(request => request.header("authorization") == "Bearer s3cret")
  })
}

test "a token isn't printed when Prometheus repeats it" {
  with_monitors(() => {
    matrix = `{"status":"success","data":{"resultType":"matrix","result":[`
    Peers.fail_first(1, FakeResponse {
      status: each(200, 401),
      body: each(
        Text(`{"status":"error","errorType":"s3cret","error":"bad token s3cret"}`),
        Text(`{"status":"success","warnings":["s3cret expires soon"]}`),
        Text(`{"status":"s3cret"}`),
        matrix.replace("matrix", "s3cret") + "]\}\}",
        matrix + `{"metric":{"cluster":"s3cret","le":"1"},"values":[]}]}}`,
        matrix + `{"metric":{"cluster":"x","le":"s3cret"},"values":[]}]}}`,
        matrix + `{"metric":{"s3cret":1},"values":[]}]}}`,
      ),
    })

    run = fleetp_on_prometheus_and_idle(steady())
    expect run.stdout.contains("Didn't answer: x\n")
    expect not (run.stdout + run.stderr).contains("s3cret")
  })
}

test "the hour before isn't asked about once the time limit has passed" {
  with_monitors(() => {
    Peers.set_delay(3000)
    run = fleetp_on_prometheus_and_idle(with_newcomer(), "--time-limit 2s")
    expect run.exit_code == 3 and Peers.asked("last_over_time").is_empty()
    expect run.stdout.contains("is unknown: not asked, since --time-limit had passed")
  })
}

// Each of its clusters takes two queries.
fn with_newcomers(clusters: Size) -> FakePrometheus {
  var server = FakePrometheus {}
  for i in 0..clusters {
    server = server
      .with_source("c{i}", "p", [(0, [0]), (300, [1001])], "+Inf")
      .with_source("c{i}", "q", [(300, [1001])], "+Inf")
  }

  server
}

test "however Prometheus delays, it gets its time limit and at most one timeout more" (
  delay: Seconds,
  retry_after: Seconds,
  failed_tries: Size,
) {
  with_monitors(() => {
    Peers.set_delay(delay * 250)
    Peers.fail_first(failed_tries % 3, FakeResponse {
      status: 503,
      headers: [("retry-after", "{retry_after}")],
      delay_ms: delay * 250,
    })

    started = scenarios.now()
    _ = fleetp_on_prometheus_and_idle(with_newcomers(20), "--time-limit 20s --timeout 5s")
    expect scenarios.now() - started <= 25_500  // The catalogs take a moment too.
  })
}

test "a Prometheus server that's given for both options gets 16 queries at once, and no more" {
  with_monitors(() => {
    Peers.set_delay(1000)
    expect fleetp_on_one_prometheus(with_newcomers(20)).stdout
      .contains("Counted 40,040 requests in 20 clusters")
    arrivals = Peers.queries[2..].map(request => request.at)
    expect arrivals.size == 80
    expect arrivals.map(now => arrivals.count(came => came <= now < came + 1s)).max() == 16
  })
}

test "whatever fails, a Prometheus cluster is counted exactly or not at all" {
  with_monitors(() => {
    is_new = each(true, false)
    returned = with_newcomer().with_source("x", "q", [(-900, [0, 0, 10])])
    set_peer("a", :flaky(30))

    // The simulation may set the clock back, which would move the default window.
    scenarios.wait(48h)
    server = if is_new { with_newcomer() } else { returned }
    run = simulate(() => fleetp_on_one_prometheus(server, "--end 2027-03-01T09:00:00Z"))
    if run.exit_code is 137 | 143 { return }  // The simulation ended it by SIGKILL or SIGTERM.
    if run.stderr.contains("the report was lost") {
      expect run.exit_code == 4
      return
    }

    if is_new and has_counted(run, "2,150", 55) {
      expect run.exit_code == if run.stdout.contains("No catalog") { 3 } else { 1 }
    } else {
      expect run.exit_code == 3 and run.stdout.contains("Counted 0 requests")
      expect run.stdout.contains("Didn't answer: x") or run.stdout.count("No catalog") == 2
    }
  })
}

// ## The same histograms by either API

type Few = Int where 0 <= it <= 3
type EdgeBits = Int where 0 <= it < 32

// A monitor's histogram of a cluster. `counts` has the requests of 100 ms, 200 ms and so on.
// Prometheus also had `old_edges` earlier in the hour.
data Watched { counts: [Few; 6], edges: EdgeBits, old_edges: EdgeBits }

// Unless the monitors differ, B's counts are A's.
data Watchers { a: Watched?, b: Watched?, differ: Bool }
type Clusters = List<Watchers> where it.size <= 5

fn millis_of(bits: EdgeBits) -> List<Int> { fleet.set_bits(bits).map(bit => 100 * (bit + 1)) }

fn les_of(millis: [Int]) -> Text { millis.map(ms => "{ms}e-3 ").join("") + "+Inf" }

// Has the monitor give this histogram by both APIs.
fn offer_twice(monitor: Monitor, cluster: Str, watched: Watched) {
  times = List.filled_by(6, i => List.filled(watched.counts[i], 100_000 * (i + 1))).join([])
  millis = millis_of(watched.edges)
  Peers.add_cluster(offer(monitor, cluster, cluster, millis), times)

  within = (millis + [600]).map(ms => Int(times.count(time => time <= ms * 1000)))
  scrapes = [(-10, within.map(_ => 7)), (290, within.map(total => total + 7))]
  old_millis = millis_of(watched.old_edges)
  server = (Peers.prometheus.get(monitor.name) else FakePrometheus {})
    .with_source(cluster, "p", scrapes, les_of(millis))
    .with_source(cluster, "p", [(-900, List.filled(old_millis.size + 1, 0))], les_of(old_millis))
  Peers.serve(monitor.name, server)
}

test "the same histograms give the same report, whichever API they came by" (
  clusters: Clusters,
  target: Few,
  share: Few,
  top: Few,
) {
  with_monitors(() => {
    Peers.watch(Fleet { times: Map(), groups: [] })
    for i, cluster in clusters {
      if cluster.a is some(a) { offer_twice(:a, "c{i}", a) }
      if cluster.b is some(b) {
        counts = if cluster.a is some(a) and not cluster.differ { a.counts } else { b.counts }
        offer_twice(:b, "c{i}", Watched { ..b, counts })
      }
    }

    for monitor in Monitor.all {
      offer_twice(monitor, idle, Watched { counts: [0; 6], edges: 0, old_edges: 0 })
    }

    question = "--target {200 + 50 * target}ms --percentile {30 + 20 * share} --top {top + 1}"
    expected = fleetp(question)
    for metrics in ["--metric-a rt", "--metric-b rt", "--metric-a rt --metric-b rt"] {
      expect fleetp("{question} {metrics}") == expected
    }
  })
}

// ## Long lists of names

fn break_histograms(peer: Str) {
  set_peer_behavior(peer, Behavior { path: "/histogram", response: :status(500) })
}

test "a list shows ten names, or as many as --max-names says, and counts the rest" {
  with_monitors(() => {
    Peers.watch(ungrouped(numbered(12), numbered(12)))
    break_histograms("b")
    (option, rest) = each(
      ("", "and 2 more"),
      ("--max-names 11", "c11, and 1 more"),
      ("--max-names 12", "c11, c12"),
    )
    expect fleetp("--target 250ms {option}") == CommandResult {
      stdout: """
        p99: at most 100 ms
        Target of 250 ms: met

        Most requests over 250 ms:
          5  c01
          5  c02
          5  c03
          5  c04
          5  c05
          No other counted cluster had more than 5

        Counted 12,000 requests in 12 clusters, from 12 histograms
        Window: 2027-03-01T08:55:00.000Z to 2027-03-01T09:00:00.000Z

        Histograms that couldn't be read:
          c01, c02, c03, c04, c05, c06, c07, c08, c09, c10, {rest} on B: the peer responded with 500

        """,
    }
  })
}

test "the number left out has commas, and the slow list keeps its rows" {
  with_monitors(() => {
    Peers.watch(ungrouped(numbered(1200), numbered(1200)))
    break_histograms("b")
    run = fleetp("--target 250ms --max-names 1")
    expect run.exit_code == 0 and run.stdout.count("\n  5  c") == 5
    expect run.stdout.ends_with("\n  c0001, and 1,199 more on B: the peer responded with 500\n")
  })
}

test "a shared count, a group's clusters and each monitor's failures are all shortened" {
  with_monitors(() => {
    var fleet = ungrouped(numbered(12), numbered(12))
    fleet.broken = Set.of(fleet.groups.map(group => group.label()))
    fleet.groups.push(offer(:a, "all", numbered(12).join(" "), [100, 250]))
    Peers.watch(fleet)
    expect fleetp("--target 250ms --max-names 2 --groups") == CommandResult {
      stdout: """
        p99: at most 100 ms
        Target of 250 ms: met

        Most requests over 250 ms:
          60  c01, c02, and 10 more (together)

        Counted 12,000 requests in 12 clusters, from 1 histogram
        Window: 2027-03-01T08:55:00.000Z to 2027-03-01T09:00:00.000Z
          all on A: c01, c02, and 10 more

        Histograms that couldn't be read:
          c01, c02, and 10 more on A: the peer responded with 500
          c01, c02, and 10 more on B: the peer responded with 500

        """,
    }
  })
}

test "the list of restarted histograms is shortened, and each is one name" {
  with_monitors(() => {
    var server = FakePrometheus {}
    for cluster in numbered(6) {
      server = server.with_source(cluster, "p", [
        (-10, [100, 110, 120]),
        (140, [150, 150, 155]),
        (290, [980, 980, 1000]),
      ])
    }

    for peer in ["a", "b"] { Peers.serve(peer, server) }
    run = fleetp("--target 250ms --metric-a rt --metric-b rt --max-names 3")
    expect run.exit_code == 1 and run.stdout.contains("Counted 6,000 requests")
    expect run.stdout.ends_with(
      "09:00:00.000Z\nRestarted or stopped, so some requests may be missing: "
        + "c01 on A, c01 on B, c02 on A, and 9 more\n"
    )
  })
}

test "every cluster that didn't answer is still named beside the result" {
  with_monitors(() => {
    Peers.watch(ungrouped(numbered(12), numbered(12)))
    for peer in ["a", "b"] { break_histograms(peer) }
    (option, more) = each(("", 2), ("--max-names 1", 11))
    run = fleetp("--target 250ms {option}")
    expect run.exit_code == 3
    expect run.stdout.lines()[2] == "Didn't answer: {numbered(12).join(", ")}"
    expect run.stdout.ends_with(", and {more} more on B: the peer responded with 500\n")
  })
}

// A tick becomes a millisecond.
fn Sketch.servable_fleet(self) -> Fleet {
  var fleet = @fleet(is_healthy: false)
  fleet.times = Map.of_pairs(fleet.times.map((name, ticks) => (name, ticks.map(at => at * 1000))))
  fleet.groups = fleet.groups.map(
    group => offer(group.monitor, group.name, group.clusters.keys().join(" "), group.edges)
  )
  fleet
}

// Shortens a line of a report that was printed whole. In a sketch's report, the lists that may be
// shortened are the indented lines, and a name is a letter and its digits.
fn shortened_by_model(line: Str, max_names: Size) -> Text {
  pieces = line.split_text(", ").map(piece => Text(piece))
  if not line.starts_with("  ") or pieces.size <= max_names { return line }
  after_list = pieces[pieces.size - 1].cut(' ').1.map(words => " {words}") else ""
  "{pieces[..max_names].join(", ")}, and {pieces.size - max_names} more{after_list}"
}

test "--max-names changes only the lists, and no other word, exit code or call" (
  sketch: Sketch,
  target: Tick,
  limit: Few,
  failing: Few,
) {
  with_monitors(() => {
    Peers.watch(sketch.servable_fleet())

    // A sketch alone seldom has several clusters that are silent, or that share a count.
    for i in 0..2 * failing {
      for monitor in Monitor.all { Peers.break_group("c{i} on {monitor.label}") }
    }

    question = "--target {target + 1}ms --percentile 60 --groups --end 2027-03-01T09:00:00Z"
    whole = fleetp("{question} --max-names 1000000")
    calls = Peers.calls.map((label, times) => (label, times.size))

    lines = whole.stdout.lines().map(line => shortened_by_model(line, limit + 1) + "\n")
    expect fleetp("{question} --max-names {limit + 1}")
      == CommandResult { ..whole, stdout: lines.join("") }
    expect Peers.calls.map((label, times) => (label, times.size))
      == calls.map(((label, tries)) => (label, 2 * tries))
  })
}
