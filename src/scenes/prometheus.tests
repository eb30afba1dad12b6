// Monitors that are Prometheus servers.
import server/scenarios { CommandResult, FakeResponse, Peers, checkpoint, run_command, set_peer }
import ../cover { Monitor }
import ../fake_monitors { Mishap, Seconds, Servers, query_of }
import ../fake_prometheus { FakePrometheus, steady, with_newcomer }
import ../fleet { Fleet, set_bits }
import ../main {
  fleetp, fleetp_on_one_prometheus, fleetp_on_prometheus_and_idle, has_counted, monitor_options,
  with_monitors,
}
import ../sample_fleets { Few, idle, offer, requests, sample_fleet }

with scenarios

with Peers = Servers { fleet: sample_fleet() }

test "a Prometheus cluster is counted from its raw scrapes" {
  with_monitors(() => {
    expect fleetp_on_one_prometheus(steady()) == CommandResult {
      stdout: """
        p99: more than 100 ms, at most 250 ms
        Target of 250 ms: met

        Most requests over 250 ms:
          5  x

        Counted 1,000 requests in 1 cluster, from 1 histogram
        Window: 2027-03-01T08:55:00.000Z to 2027-03-01T09:00:00.000Z

        """,
    }

    expect Set.of(Peers.asked("")).keys() == [
      "count by (cluster, le) (count_over_time(rt_bucket[3900s]))",
      `rt_bucket{cluster="x"}[420s]`,
    ]
  })
}

test "a source that restarted counts from zero, and each histogram that has it is named" {
  with_monitors(() => {
    run = fleetp_on_one_prometheus(FakePrometheus {}.with_source("x", "p", [
      (-10, [100, 110, 120]),
      (140, [150, 150, 155]),
      (290, [980, 980, 1000]),
    ]))
    expect run.exit_code == 1 and has_counted(run, "1,000", 20)
    expect run.stdout.ends_with(
      "09:00:00.000Z\nRestarted or stopped, so some requests may be missing: x on A, x on B\n"
    )
  })
}

test "a stopped source is named even if its histogram isn't counted, and the verdict stands" {
  with_monitors(() => {
    Peers.serve("a", steady())
    Peers.serve("b", steady().with_source("x", "q", [(-10, [1, 1, 1]), (180, [1, 1, 1])]))
    run = fleetp("--target 250ms --metric-a rt --metric-b rt --groups")
    expect run.exit_code == 0 and run.stdout.ends_with("may be missing: x on B\n  x on A: x\n")
  })
}

test "a large new source counts from zero, unless it was scraped in the hour before" {
  with_monitors(() => {
    run = fleetp_on_one_prometheus(with_newcomer())
    expect run.exit_code == 1 and has_counted(run, "2,150", 55)

    back = fleetp_on_one_prometheus(with_newcomer().with_source("x", "q", [(-900, [0, 0, 10])]))
    expect back.exit_code == 3 and back.stdout.contains("\nDidn't answer: x\n")
    expect back.stdout.contains("  x on A: a source came back after a gap")
  })
}

test "a cluster keeps the edges that all its sources have, once they're rounded" {
  with_monitors(() => {
    scrapes: [(Int, List<Int>)] = [(0, [0, 0, 0]), (300, [700, 998, 1000])]
    run = fleetp_on_one_prometheus(
      steady().with_source("x", "q", scrapes, "0.05 0.25000000000000006 +Inf")
    )
    expect run.exit_code == 0 and has_counted(run, "2,000", 7)
    expect run.stdout.starts_with("p99: at most 250 ms\nTarget of 250 ms: met\n")
  })
}

test "clusters that are no longer scraped are named, with the reason" {
  with_monitors(() => {
    run = fleetp_on_one_prometheus(
      steady()
        .with_source("y", "p", [(-10, [1, 1, 1]), (180, [2, 2, 2])])
        .with_source("z", "p", [(-1500, [1, 1, 1])])
    )
    expect run.exit_code == 3
      and run.stdout.lines()[1..3] == [
        "Target of 250 ms: undecided for the fleet, but met in the counted clusters",
        "Didn't answer: y, z",
      ]
    expect run.stdout.contains("  y on A: it has no later scrape in the two minutes up to the")
    expect run.stdout.contains("  z on B: it has no scrape in the two minutes up to the")
  })
}

test "a Prometheus server and another monitor can share a cluster" {
  with_monitors(() => {
    Peers.serve("a", steady())
    Peers.watch(Fleet {
      times: Map.of_pairs([("X", requests(950, 45, 200) + requests(0, 5, 450))]),
      groups: [offer(:b, "X", "X", [100, 250])],
    })

    start = checkpoint()
    command = "FLEETP_TOKEN_A=s3cret {monitor_options()} --metric-a rt --target 250ms"
    run = run_command(command)
    expect run.exit_code == 0 and has_counted(run, "1,000", 5)
    expect start.outgoing_calls("").size == 4
    for call in start.outgoing_calls("") {
      expect call.contains("authorization") == (call.peer == "a")
      expect call.peer == "b" or call.header("authorization") == "Bearer s3cret"
    }

    Peers.misreport_on_b("X", requests(0, 1000, 450))
    disputed = run_command(command)
    expect disputed.exit_code == 3 and disputed.stdout.contains("Target of 250 ms: undecided\n")
  })
}

test "a catalog with warnings is missing" {
  with_monitors(() => {
    run = fleetp_on_one_prometheus(FakePrometheus { ..steady(), warnings: ["partial response"] })
    expect run.exit_code == 3
    expect run.stdout.contains("\nNo catalog from monitor {each("A", "B")}, ")
  })
}

test "the cluster's label can be chosen, and its name is escaped" {
  with_monitors(() => {
    (name, written) = each((`a"b\c`, `a\"b\\c`), ("a+b &c=%41/..", "a+b &c=%41/.."))
    run = fleetp_on_one_prometheus(
      FakePrometheus { ..steady(name), label: "site" },
      "--cluster-label site",
    )
    expect run.exit_code == 0 and has_counted(run, "1,000", 5, name)
    expect Peers.asked("rt_bucket")[0] == `rt_bucket{site="` + written + `"}[420s]`
  })
}

test "each monitor is asked for its own metric" {
  with_monitors(() => {
    for peer in ["a", "b"] { Peers.serve(peer, steady()) }
    expect fleetp(`--target 250ms --metric-a 'rt{job="web"}' --metric-b other`).exit_code == 0
    expect Peers.queries.size == 4
    for request in Peers.queries {
      series = if request.peer == "a" { `rt_bucket{job="web"` } else { "other_bucket" }
      expect query_of(request).contains(series)
    }
  })
}

// ## Failures and limits

test "both of a cluster's queries are tried again by the usual rule, and carry the token" {
  with_monitors(() => {
    mishap = each(Mishap.all)
    Peers.fail_first(1, mishap.response())
    run = fleetp_on_prometheus_and_idle(with_newcomer())
    expect (Peers.asked("rt_bucket").size, Peers.asked("last_over_time").size, Int(run.exit_code))
      == if mishap.is_retried { (2, 2, 1) } else { (1, 0, 3) }
    expect Peers.queries.all(request => request.header("authorization") == "Bearer s3cret")
  })
}

test "the hour before isn't asked about once the time limit has passed" {
  with_monitors(() => {
    Peers.set_delay(3000)
    run = fleetp_on_prometheus_and_idle(with_newcomer(), "--time-limit 2s")
    expect run.exit_code == 3 and Peers.asked("last_over_time").is_empty()
    expect run.stdout.contains("is unknown: not asked, since --time-limit had passed")
  })
}

// Each of its clusters takes two queries.
fn with_newcomers(clusters: Size) -> FakePrometheus {
  var server = FakePrometheus {}
  for i in 0..clusters {
    server = server
      .with_source("c{i}", "p", [(0, [0]), (300, [1001])], "+Inf")
      .with_source("c{i}", "q", [(300, [1001])], "+Inf")
  }

  server
}

test "however Prometheus delays, it gets its time limit and at most one timeout more" (
  delay: Seconds,
  retry_after: Seconds,
  failed_tries: Size,
) {
  with_monitors(() => {
    Peers.set_delay(delay * 250)
    Peers.fail_first(failed_tries % 3, FakeResponse {
      status: 503,
      headers: [("retry-after", "{retry_after}")],
      delay_ms: delay * 250,
    })

    started = scenarios.now()
    _ = fleetp_on_prometheus_and_idle(with_newcomers(20), "--time-limit 20s --timeout 5s")
    expect scenarios.now() - started <= 25_500  // The catalogs take a moment too.
  })
}

test "a Prometheus server that's given for both options gets 16 queries at once, and no more" {
  with_monitors(() => {
    Peers.set_delay(1000)
    expect fleetp_on_one_prometheus(with_newcomers(20)).stdout
      .contains("Counted 40,040 requests in 20 clusters")
    arrivals = Peers.queries[2..].map(request => request.at)
    expect arrivals.size == 80
    expect arrivals.map(now => arrivals.count(came => came <= now < came + 1s)).max() == 16
  })
}

test "whatever fails, a Prometheus cluster is counted exactly or not at all" {
  with_monitors(() => {
    is_new = each(true, false)
    returned = with_newcomer().with_source("x", "q", [(-900, [0, 0, 10])])
    set_peer("a", :flaky(30))

    // The simulation may set the clock back, which would move the default window.
    scenarios.wait(48h)
    server = if is_new { with_newcomer() } else { returned }
    run = simulate(() => fleetp_on_one_prometheus(server, "--end 2027-03-01T09:00:00Z"))
    if run.exit_code is 137 | 143 { return }  // The simulation ended it by SIGKILL or SIGTERM.
    if run.stderr.contains("the report was lost") {
      expect run.exit_code == 4
      return
    }

    if is_new and has_counted(run, "2,150", 55) {
      expect run.exit_code == if run.stdout.contains("No catalog") { 3 } else { 1 }
    } else {
      expect run.exit_code == 3 and run.stdout.contains("Counted 0 requests")
      expect run.stdout.contains("Didn't answer: x") or run.stdout.count("No catalog") == 2
    }
  })
}

// ## The same histograms by either API

type EdgeBits = Int where 0 <= it < 32

// A monitor's histogram of a cluster. `counts` has the requests of 100 ms, 200 ms and so on.
// Prometheus also had `old_edges` earlier in the hour.
data Watched { counts: [Few; 6], edges: EdgeBits, old_edges: EdgeBits }

// Unless the monitors differ, B's counts are A's.
data Watchers { a: Watched?, b: Watched?, differ: Bool }
type Clusters = List<Watchers> where it.size <= 5

fn millis_of(bits: EdgeBits) -> List<Int> { set_bits(bits).map(bit => 100 * (bit + 1)) }

fn les_of(millis: [Int]) -> Text { millis.map(ms => "{ms}e-3 ").join("") + "+Inf" }

// Has the monitor give this histogram by both APIs.
fn offer_twice(monitor: Monitor, cluster: Str, watched: Watched) {
  times = List.filled_by(6, i => List.filled(watched.counts[i], 100_000 * (i + 1))).join([])
  millis = millis_of(watched.edges)
  Peers.add_cluster(offer(monitor, cluster, cluster, millis), times)

  within = (millis + [600]).map(ms => Int(times.count(time => time <= ms * 1000)))
  scrapes = [(-10, within.map(_ => 7)), (290, within.map(total => total + 7))]
  old_millis = millis_of(watched.old_edges)
  server = (Peers.prometheus.get(monitor.name) else FakePrometheus {})
    .with_source(cluster, "p", scrapes, les_of(millis))
    .with_source(cluster, "p", [(-900, List.filled(old_millis.size + 1, 0))], les_of(old_millis))
  Peers.serve(monitor.name, server)
}

test "the same histograms give the same report, whichever API they came by" (
  clusters: Clusters,
  target: Few,
  share: Few,
  top: Few,
) {
  with_monitors(() => {
    Peers.watch(Fleet { times: Map(), groups: [] })
    for i, cluster in clusters {
      if cluster.a is some(a) { offer_twice(:a, "c{i}", a) }
      if cluster.b is some(b) {
        counts = if cluster.a is some(a) and not cluster.differ { a.counts } else { b.counts }
        offer_twice(:b, "c{i}", Watched { ..b, counts })
      }
    }

    for monitor in Monitor.all {
      offer_twice(monitor, idle, Watched { counts: [0; 6], edges: 0, old_edges: 0 })
    }

    question = "--target {200 + 50 * target}ms --percentile {30 + 20 * share} --top {top + 1}"
    expected = fleetp(question)
    for metrics in ["--metric-a rt", "--metric-b rt", "--metric-a rt --metric-b rt"] {
      expect fleetp("{question} {metrics}") == expected
    }
  })
}
