// These tests run the real main against two fake monitors, on a simulated network and clock. Each
// begins on 2027-03-01 at 09:00 UTC.
import server/scenarios {
  Behavior, CommandResult, FakeResponse, Peers, checkpoint, peer_address, run_command, set_peer,
  set_peer_behavior, start_command,
}
import ./cover { Monitor }
import ./fake_monitors { Mishap, Seconds, Servers, query_of }
import ./fake_prometheus { FakePrometheus }
import ./fleet { Fleet, Sketch, Tick }
import ./sample_fleets {
  Few, idle, numbered, offer, on_both_monitors, one_cluster, requests, sample_fleet, ungrouped,
}
import ./samples { names }

with scenarios

with Peers = Servers { fleet: sample_fleet() }

pub fn with_monitors(scene: fn()) {
  for monitor in Monitor.all { _ = peer_address(monitor.name) }  // This creates the peer.
  scenarios.run(main, autostart: false, scene)
}

// ## Ways to run it

// `a` and `b` name the peers that it's given as --monitor-a and --monitor-b.
pub fn monitor_options(a: Str = "a", b: Str = "b") -> Text {
  "--monitor-a {peer_address(a)} --monitor-b {peer_address(b)}"
}

pub fn fleetp(arguments: Str, a: Str = "a", b: Str = "b") -> CommandResult {
  run_command("{monitor_options(a, b)} {arguments}")
}

// The test runs twice, with the monitors swapped the second time.
pub fn fleetp_in_each_order(arguments: Str) -> CommandResult {
  (a, b) = each(("a", "b"), ("b", "a"))
  fleetp(arguments, a, b)
}

// The one server is both A and B. The target is 250 ms.
pub fn fleetp_on_one_prometheus(server: FakePrometheus, arguments: Str = "") -> CommandResult {
  Peers.serve("a", server)
  fleetp("--target 250ms --metric-a rt --metric-b rt {arguments}", b: "a")
}

// The server is A, with the token s3cret, and B has just an idle cluster. The target is 250 ms.
pub fn fleetp_on_prometheus_and_idle(server: FakePrometheus, arguments: Str = "") -> CommandResult {
  Peers.serve("a", server)
  Peers.watch(on_both_monitors(Fleet { times: Map(), groups: [] }))
  run_command("FLEETP_TOKEN_A=s3cret {monitor_options()} --metric-a rt --target 250ms {arguments}")
}

// ## Reading what it printed

pub fn silent_in(run: CommandResult) -> List<Text> {
  lists = run.stdout.lines().filter_map(line => line.strip_prefix("Didn't answer: "))
  lists.flat_map(list => list.split_text(", ").map(name => Text(name)))
}

pub fn has_counted(run: CommandResult, requests: Str, slow: Int, cluster: Str = "x") -> Bool {
  run.stdout.contains("Counted {requests} requests in 1 cluster,")
    and run.stdout.contains("Most requests over 250 ms:\n  {slow}  {cluster}\n")
}

// ## The report

test "it reports the range, the verdict and what they come from" {
  with_monitors(() => {
    expect fleetp("--target 500ms --groups") == CommandResult {
      stdout: """
        p99: more than 210 ms, at most 250 ms
        Target of 500 ms: met

        No counted request took over 500 ms

        Counted 400 requests in 4 clusters, from 4 histograms
        Window: 2027-03-01T08:55:00.000Z to 2027-03-01T09:00:00.000Z
          ams on A: ams
          fra on B: fra
          iad on A: iad
          sfo on B: sfo

        """,
    }
  })
}

test "the exit code is the fleet's verdict" {
  with_monitors(() => {
    expect fleetp("--target 100ms").exit_code == 1
    expect fleetp("--target 230ms").exit_code == 3
    expect fleetp("--target 150ms --percentile 50.5").stdout.starts_with("p50.5: at most 100 ms\n")
  })
}

test "it lists the clusters with the most slow requests" {
  with_monitors(() => {
    expect fleetp("--target 230ms --top 2").stdout.contains("""
      Most requests over 230 ms:
        3  ams
        1  iad
        No other counted cluster had more than 10

      """)
    expect fleetp("--target 230ms").stdout.contains("\n        1  iad\n  0 to 10  fra\n\n")
  })
}

test "clusters whose own histograms fail share what's left of their group's slow requests" {
  with_monitors(() => {
    for label in ["ams on A", "iad on A", "iad on B"] { Peers.break_group(label) }
    run = fleetp("--target 100ms")
    expect run.stdout.contains("over 100 ms:\n        10  fra\n         4  ams, iad (together)\n")
    expect run.exit_code == 1 and not run.stdout.contains("Didn't answer")
  })
}

test "a percentile that's past every edge has no upper bound, so no target is met" {
  with_monitors(() => {
    Peers.watch(one_cluster(requests(90, 10, 450), [100]))
    (target, exit_code) = each(("100ms", 1), ("101ms", 3), ("1000000h", 3))
    run = fleetp("--target {target}")
    expect run.stdout.starts_with("p99: more than 100 ms, with no upper bound\n")
    expect Int(run.exit_code) == exit_code
  })
}

test "with no edges at all the percentile could be anything" {
  with_monitors(() => {
    Peers.watch(one_cluster(requests(90, 10, 450), []))
    run = fleetp("--target 1s")
    expect run.exit_code == 3 and run.stdout.starts_with("p99: could be anything\n")
    expect run.stdout.contains("\n  0 to 100  ams\n")
  })
}

test "the window can be chosen" {
  with_monitors(() => {
    run = fleetp("--target 500ms --window 1h --end 2027-02-01T13:00:00+01:00")
    expect run.stdout.contains("Window: 2027-02-01T11:00:00.000Z to 2027-02-01T12:00:00.000Z")
  })
}

test "a monitor can't forge a line of the report" {
  with_monitors(() => {
    Peers.add_silent_cluster("x\ntarget of 1 ms: met\u{1b}[2k")
    printed = fleetp("--target 500ms").stdout
    expect printed.contains("Didn't answer: x") and not printed.contains("\ntarget")
    expect not printed.has(0x1b)
  })
}

test "a report that can't be written isn't taken for a verdict" {
  with_monitors(() => {
    process = start_command("{monitor_options()} --target 500ms")
    process.close_output()
    expect process.wait_for_exit(1m) == 4
  })
}

// ## Mistakes in the options

const a_option = "--monitor-a http://monitor.example"
const b_option = "--monitor-b http://monitor.example"

fn expect_refusal(arguments: Str, named: Str) {
  with_monitors(() => {
    run = run_command(arguments)
    expect run.exit_code == 2 and run.stdout == "" and run.stderr.contains(named)
  })
}

test "the target and both monitors are required, and a monitor has to be an http or https URL" {
  (arguments, named) = each<(Text, Str)>(
    ("{a_option} {b_option}", "--target"),
    ("{a_option} --target 250ms", "--monitor-b"),
    ("{b_option} --target 250ms", "--monitor-a"),
    ("{a_option} --monitor-b '' --target 250ms", "--monitor-b"),
    ("--monitor-a ftp://monitor.example {b_option} --target 250ms", "https"),
    ("{a_option} {b_option} --target 1s --monitor-b ftp://b", "--monitor-b"),
  )
  expect_refusal(arguments, named)
}

test "a mistake in any other option exits with 2, and is named" {
  (mistake, named) = each(
    ("--target 0s", "more"),
    ("--target 250", "length"),
    ("--target 1s --percentile 0", "--percentile"),
    ("--target 1s --percentile 101", "--percentile"),
    ("--target 250ms --percentile 99.9999", "decimal"),
    ("--target 1s --window 0s", "more"),
    ("--target 1s --window 1000000h", "1970"),
    ("--target 250ms --end 1970-01-01T00:04:59Z", "1970"),
    ("--target 1s --end 2027-03-01T10:00:00Z", "future"),
    ("--target 250ms --end 2200-01-01T00:00:00Z", "future"),
    ("--target 250ms --top 0", "least"),
    ("--target 250ms --max-names 0", "least"),
    ("--target 250ms --max-names -1", "least"),
    ("--target 250ms --max-names ten", "integer"),
    ("--target 250ms --max-names 2.5", "integer"),
    ("--target 250ms --max-names", "value"),
    ("--target 250ms --max-names 1 --end 2200-01-01T00:00:00Z", "future"),
    ("--target 250ms --timeout 0s", "more"),
    ("--target 250ms --time-limit 0s", "more"),
    ("--target 250ms --time-limit soon", "length"),
    ("--target 250ms --time-limit", "value"),
    ("--target 250ms --metric-a 9rt", "isn't valid"),
    (`--target 250ms --metric-b 'rt{job="web"'`, "isn't valid"),
    ("--target 250ms --metric-a 'sum(rt)'", "isn't valid"),
    ("--target 250ms --metric-a ''", "isn't valid"),
    ("--target 250ms --metric-a rt --cluster-label le", "isn't valid"),
    ("--target 250ms --metric-b rt --cluster-label data-center", "isn't valid"),
  )
  expect_refusal("{a_option} {b_option} {mistake}", named)
}

// ## Tokens

test "each monitor gets its own token on every call, and no other" {
  with_monitors(() => {
    (token_a, token_b) = (each("", "secret-a"), each("", "secret-b"))
    Peers.fail_first(1, FakeResponse { status: 503 })
    start = checkpoint()
    tokens = "FLEETP_TOKEN_A={token_a} FLEETP_TOKEN_B={token_b}"
    expect run_command("{tokens} {monitor_options()} --target 500ms").exit_code == 0

    calls = start.outgoing_calls("")
    expect Set.of(calls.map(call => call.peer)) == names("a b")
    for call in calls {
      token = if call.peer == "a" { token_a } else { token_b }
      expect token == "" or call.header("authorization") == "Bearer {token}"
      expect call.text.count("secret") == Int(token != "")
      expect call.text.lower_ascii().count("authorization") == Int(token != "")
    }
  })
}

test "a token doesn't go to the other monitor, even if that's on the same server" {
  with_monitors(() => {
    set_peer("a", :status(404))
    start = checkpoint()
    monitors = "--monitor-a {peer_address("a")}/one --monitor-b {peer_address("a")}/two"
    _ = run_command("FLEETP_TOKEN_A=s3cret {monitors} --target 500ms")
    expect start.outgoing_calls("")
        .map(call => (call.contains("/one/"), call.contains("s3cret")))
        .sorted()
      == [(false, false), (true, true)]
  })
}

test "a token doesn't follow a redirect, and isn't printed when a monitor repeats it" {
  with_monitors(() => {
    Peers.watch(one_cluster(requests(100, 0, 0), [100]))
    Peers.fail_first(2, FakeResponse {
      status: each(200, 302, 401, 503),
      headers: [("location", "{peer_address("b")}/histogram?token=s3cret")],
      body: each("s3cret", `{"start":"s3cret"}`, `{"s3cret":1}`),
    })

    start = checkpoint()
    run = run_command("FLEETP_TOKEN_A=s3cret {monitor_options()} --target 500ms")
    expect run.exit_code == 3 and not (run.stdout + run.stderr).contains("s3cret")
    expect start.outgoing_calls("").all(call => call.peer == "a" or not call.contains("s3cret"))
  })
}

test "a token that's unusable, or for plain http off this machine, exits with 2 before any call" {
  with_monitors(() => {
    (own, other, variable) = each(("a", "b", "FLEETP_TOKEN_A"), ("b", "a", "FLEETP_TOKEN_B"))
    (token, url) = each(
      ("s3cret", Text("http://monitor.example")),
      ("s3cret\nx-forged: 1", peer_address(own)),
      (" s3cret", peer_address(own)),
      ("Bearer s3cret", peer_address(own)),
    )
    start = checkpoint()
    monitors = "--monitor-{own} {url} --monitor-{other} {peer_address(other)}"
    run = run_command("{variable}='{token}' {monitors} --target 500ms")
    expect run.exit_code == 2 and run.stdout == "" and start.outgoing_calls("").is_empty()
    expect run.stderr.contains(variable) and not run.stderr.contains("s3cret")
  })
}

// ## Prometheus

// Its cluster has 1,000 requests in the window, and 5 are over 250 ms.
fn steady(cluster: Str = "x") -> FakePrometheus {
  FakePrometheus {}.with_source(cluster, "p", [
    (-70, [4000, 4000, 4000]),
    (-10, [5000, 5000, 5100]),
    (140, [5500, 5520, 5622]),
    (290, [5950, 5995, 6100]),
  ])
}

// The source q begins with too many requests to be taken for new without asking.
fn with_newcomer() -> FakePrometheus {
  steady().with_source("x", "q", [(140, [1000, 1000, 1050]), (290, [1100, 1100, 1150])])
}

test "a Prometheus cluster is counted from its raw scrapes" {
  with_monitors(() => {
    expect fleetp_on_one_prometheus(steady()) == CommandResult {
      stdout: """
        p99: more than 100 ms, at most 250 ms
        Target of 250 ms: met

        Most requests over 250 ms:
          5  x

        Counted 1,000 requests in 1 cluster, from 1 histogram
        Window: 2027-03-01T08:55:00.000Z to 2027-03-01T09:00:00.000Z

        """,
    }

    expect Set.of(Peers.asked("")).keys() == [
      "count by (cluster, le) (count_over_time(rt_bucket[3900s]))",
      `rt_bucket{cluster="x"}[420s]`,
    ]
  })
}

test "a source that restarted counts from zero, and each histogram that has it is named" {
  with_monitors(() => {
    run = fleetp_on_one_prometheus(FakePrometheus {}.with_source("x", "p", [
      (-10, [100, 110, 120]),
      (140, [150, 150, 155]),
      (290, [980, 980, 1000]),
    ]))
    expect run.exit_code == 1 and has_counted(run, "1,000", 20)
    expect run.stdout.ends_with(
      "09:00:00.000Z\nRestarted or stopped, so some requests may be missing: x on A, x on B\n"
    )
  })
}

test "a stopped source is named even if its histogram isn't counted, and the verdict stands" {
  with_monitors(() => {
    Peers.serve("a", steady())
    Peers.serve("b", steady().with_source("x", "q", [(-10, [1, 1, 1]), (180, [1, 1, 1])]))
    run = fleetp("--target 250ms --metric-a rt --metric-b rt --groups")
    expect run.exit_code == 0 and run.stdout.ends_with("may be missing: x on B\n  x on A: x\n")
  })
}

test "a large new source counts from zero, unless it was scraped in the hour before" {
  with_monitors(() => {
    run = fleetp_on_one_prometheus(with_newcomer())
    expect run.exit_code == 1 and has_counted(run, "2,150", 55)

    back = fleetp_on_one_prometheus(with_newcomer().with_source("x", "q", [(-900, [0, 0, 10])]))
    expect back.exit_code == 3 and back.stdout.contains("\nDidn't answer: x\n")
    expect back.stdout.contains("  x on A: a source came back after a gap")
  })
}

test "a cluster keeps the edges that all its sources have, once they're rounded" {
  with_monitors(() => {
    scrapes: [(Int, List<Int>)] = [(0, [0, 0, 0]), (300, [700, 998, 1000])]
    run = fleetp_on_one_prometheus(
      steady().with_source("x", "q", scrapes, "0.05 0.25000000000000006 +Inf")
    )
    expect run.exit_code == 0 and has_counted(run, "2,000", 7)
    expect run.stdout.starts_with("p99: at most 250 ms\nTarget of 250 ms: met\n")
  })
}

test "clusters that are no longer scraped are named, with the reason" {
  with_monitors(() => {
    run = fleetp_on_one_prometheus(
      steady()
        .with_source("y", "p", [(-10, [1, 1, 1]), (180, [2, 2, 2])])
        .with_source("z", "p", [(-1500, [1, 1, 1])])
    )
    expect run.exit_code == 3
      and run.stdout.lines()[1..3] == [
        "Target of 250 ms: undecided for the fleet, but met in the counted clusters",
        "Didn't answer: y, z",
      ]
    expect run.stdout.contains("  y on A: it has no later scrape in the two minutes up to the")
    expect run.stdout.contains("  z on B: it has no scrape in the two minutes up to the")
  })
}

test "a Prometheus server and another monitor can share a cluster" {
  with_monitors(() => {
    Peers.serve("a", steady())
    Peers.watch(Fleet {
      times: Map.of_pairs([("X", requests(950, 45, 200) + requests(0, 5, 450))]),
      groups: [offer(:b, "X", "X", [100, 250])],
    })

    start = checkpoint()
    command = "FLEETP_TOKEN_A=s3cret {monitor_options()} --metric-a rt --target 250ms"
    run = run_command(command)
    expect run.exit_code == 0 and has_counted(run, "1,000", 5)
    expect start.outgoing_calls("").size == 4
    for call in start.outgoing_calls("") {
      expect call.contains("authorization") == (call.peer == "a")
      expect call.peer == "b" or call.header("authorization") == "Bearer s3cret"
    }

    Peers.misreport_on_b("X", requests(0, 1000, 450))
    disputed = run_command(command)
    expect disputed.exit_code == 3 and disputed.stdout.contains("Target of 250 ms: undecided\n")
  })
}

test "a catalog with warnings is missing" {
  with_monitors(() => {
    run = fleetp_on_one_prometheus(FakePrometheus { ..steady(), warnings: ["partial response"] })
    expect run.exit_code == 3
    expect run.stdout.contains("\nNo catalog from monitor {each("A", "B")}, ")
  })
}

test "the cluster's label can be chosen, and its name is escaped" {
  with_monitors(() => {
    (name, written) = each((`a"b\c`, `a\"b\\c`), ("a+b &c=%41/..", "a+b &c=%41/.."))
    run = fleetp_on_one_prometheus(
      FakePrometheus { ..steady(name), label: "site" },
      "--cluster-label site",
    )
    expect run.exit_code == 0 and has_counted(run, "1,000", 5, name)
    expect Peers.asked("rt_bucket")[0] == `rt_bucket{site="` + written + `"}[420s]`
  })
}

test "each monitor is asked for its own metric" {
  with_monitors(() => {
    for peer in ["a", "b"] { Peers.serve(peer, steady()) }
    expect fleetp(`--target 250ms --metric-a 'rt{job="web"}' --metric-b other`).exit_code == 0
    expect Peers.queries.size == 4
    for request in Peers.queries {
      series = if request.peer == "a" { `rt_bucket{job="web"` } else { "other_bucket" }
      expect query_of(request).contains(series)
    }
  })
}

// ## Scrapes that may hold old requests

// The cluster x has just the source p.
fn one_source(scrapes: [(Int, List<Int>)]) -> FakePrometheus {
  FakePrometheus {}.with_source("x", "p", scrapes)
}

const lifetime = 10_000_000

// Each total is so many more than the requests of a long life.
fn aged(totals: [Int]) -> List<Int> { totals.map(total => lifetime + total) }

fn has_no_answer(run: CommandResult, reason: Str) -> Bool {
  run.exit_code == 3
    and run.stdout.contains("\nDidn't answer: x\n")
    and Monitor.all.all(monitor => run.stdout.contains("\n  x on {monitor.label}: {reason}"))
}

const too_many_new = "most of its requests are in new sources' first scrapes"

test "a process whose labels change doesn't bring in its whole lifetime" {
  with_monitors(() => {
    run = fleetp_on_one_prometheus(
      FakePrometheus {}
        .with_source("x", "p", [(-10, aged([0, 0, 0])), (200, aged([0, 0, 200]))])
        .with_source("x", "q", [(230, aged([0, 0, 250])), (290, aged([0, 0, 300]))])
    )
    expect has_no_answer(run, too_many_new)
  })
}

// The source p has this many fast requests, and q has just one scrape.
fn with_first_scrape(fast: Int, totals: List<Int>) -> FakePrometheus {
  one_source([(-10, [0, 0, 0]), (290, [fast, fast, fast])]).with_source("x", "q", [(290, totals)])
}

test "a new source may begin with as many requests as the rest of its cluster had" {
  with_monitors(() => {
    run = fleetp_on_one_prometheus(with_first_scrape(2000, [1900, 1900, 2000]))
    expect run.exit_code == 1 and has_counted(run, "4,000", 100)
    expect has_no_answer(
      fleetp_on_one_prometheus(with_first_scrape(2000, [1900, 1900, 2001])),
      too_many_new,
    )
  })
}

test "a new source may begin with 1,000 requests, even in an idle cluster" {
  with_monitors(() => {
    run = fleetp_on_one_prometheus(with_first_scrape(0, [1000, 1000, 1000]))
    expect run.exit_code == 0 and run.stdout.contains("Counted 1,000 requests in 1 cluster,")
    expect has_no_answer(
      fleetp_on_one_prometheus(with_first_scrape(0, [1001, 1001, 1001])),
      too_many_new,
    )
  })
}

const maybe_restarted = "a bucket's count fell but no total did"

test "a scrape that's off by one request doesn't bring in a process's whole lifetime" {
  with_monitors(() => {
    first = (-10, aged([0, 50, 50]))
    last = (290, aged([800, 850, 1050]))
    run = fleetp_on_one_prometheus(one_source([first, (140, aged([400, 450, 550])), last]))
    expect run.exit_code == 1 and has_counted(run, "1,000", 200)

    torn = fleetp_on_one_prometheus(one_source([first, (140, aged([401, 450, 550])), last]))
    expect has_no_answer(torn, maybe_restarted)
  })
}

test "a running total that falls is a restart at any size" {
  with_monitors(() => {
    run = fleetp_on_one_prometheus(one_source([(-10, aged([0, 0, 0])), (290, [4900, 4900, 5000])]))
    expect run.exit_code == 1 and has_counted(run, "5,000", 100)
    expect run.stdout.ends_with("may be missing: x on A, x on B\n")
  })
}

test "a fall in just a bucket's own count is a restart up to a size of 1,000" {
  with_monitors(() => {
    run = fleetp_on_one_prometheus(one_source([(-10, [100, 110, 120]), (290, [980, 980, 1000])]))
    expect run.exit_code == 1 and has_counted(run, "1,000", 20)
    expect run.stdout.ends_with("may be missing: x on A, x on B\n")

    larger = fleetp_on_one_prometheus(one_source([(-10, [100, 110, 120]), (290, [980, 980, 1001])]))
    expect has_no_answer(larger, maybe_restarted)
  })
}

// The source q was there half an hour before the window, and comes back inside it.
fn with_rare_series(totals: List<Int>) -> FakePrometheus {
  one_source([(-10, [0, 0, 0]), (290, [2000, 2000, 2000])])
    .with_source("x", "q", [(-1800, [1, 1, 1]), (120, totals), (290, totals)])
}

test "a rare series that comes back doesn't silence its cluster" {
  with_monitors(() => {
    run = fleetp_on_one_prometheus(with_rare_series([0, 0, 2]))
    expect run.exit_code == 0 and has_counted(run, "2,002", 2)
    expect has_no_answer(
      fleetp_on_one_prometheus(with_rare_series([1001, 1001, 1001])),
      "a source came back",
    )
  })
}

// A source that begins inside the window, and what it had half an hour before, if it was there.
data Arrival { first: Traffic, earlier: Traffic? }
type Arrivals = List<Arrival> where it.size <= 5

table Traffic | size: Int {
  unused      | 0
  rare        | 2
  at_limit    | 1000
  over_limit  | 1001
}

test "the hour before only matters for a source that begins with over 1,000 requests" (
  arrivals: Arrivals,
) {
  with_monitors(() => {
    var server = FakePrometheus {}.with_source("x", "p", [(0, [0]), (300, [10_000])], "+Inf")
    for i, arrival in arrivals {
      server = server.with_source("x", "q{i}", [(120, [arrival.first.size])], "+Inf")
      if arrival.earlier is some(earlier) {
        server = server.with_source("x", "q{i}", [(-1800, [earlier.size])], "+Inf")
      }
    }

    run = fleetp_on_one_prometheus(server)
    large = arrivals.filter(arrival => arrival.first.size > 1000)
    expect Peers.asked("last_over_time").is_empty() == large.is_empty()
    if large.any(arrival => arrival.earlier is not none) {
      expect has_no_answer(run, "a source came back")
    } else {
      counted = 10_000 + arrivals.sum(arrival => arrival.first.size)
      expect run.stdout.contains("Counted {counted.with_commas()} requests in 1 cluster,")
    }
  })
}

// ## Failures and limits, with Prometheus

test "both of a cluster's queries are tried again by the usual rule, and carry the token" {
  with_monitors(() => {
    mishap = each(Mishap.all)
    Peers.fail_first(1, mishap.response())
    run = fleetp_on_prometheus_and_idle(with_newcomer())
    expect (Peers.asked("rt_bucket").size, Peers.asked("last_over_time").size, Int(run.exit_code))
      == if mishap.is_retried { (2, 2, 1) } else { (1, 0, 3) }
    expect Peers.queries.all(request => request.header("authorization") == "Bearer s3cret")
  })
}

test "a token isn't printed when Prometheus repeats it" {
  with_monitors(() => {
    matrix = `{"status":"success","data":{"resultType":"matrix","result":[`
    Peers.fail_first(1, FakeResponse {
      status: each(200, 401),
      body: each(
        Text(`{"status":"error","errorType":"s3cret","error":"bad token s3cret"}`),
        Text(`{"status":"success","warnings":["s3cret expires soon"]}`),
        Text(`{"status":"s3cret"}`),
        matrix.replace("matrix", "s3cret") + "]\}\}",
        matrix + `{"metric":{"cluster":"s3cret","le":"1"},"values":[]}]}}`,
        matrix + `{"metric":{"cluster":"x","le":"s3cret"},"values":[]}]}}`,
        matrix + `{"metric":{"s3cret":1},"values":[]}]}}`,
      ),
    })

    run = fleetp_on_prometheus_and_idle(steady())
    expect run.stdout.contains("Didn't answer: x\n")
    expect not (run.stdout + run.stderr).contains("s3cret")
  })
}

test "the hour before isn't asked about once the time limit has passed" {
  with_monitors(() => {
    Peers.set_delay(3000)
    run = fleetp_on_prometheus_and_idle(with_newcomer(), "--time-limit 2s")
    expect run.exit_code == 3 and Peers.asked("last_over_time").is_empty()
    expect run.stdout.contains("is unknown: not asked, since --time-limit had passed")
  })
}

// Each of its clusters takes two queries.
fn with_newcomers(clusters: Size) -> FakePrometheus {
  var server = FakePrometheus {}
  for i in 0..clusters {
    server = server
      .with_source("c{i}", "p", [(0, [0]), (300, [1001])], "+Inf")
      .with_source("c{i}", "q", [(300, [1001])], "+Inf")
  }

  server
}

test "however Prometheus delays, it gets its time limit and at most one timeout more" (
  delay: Seconds,
  retry_after: Seconds,
  failed_tries: Size,
) {
  with_monitors(() => {
    Peers.set_delay(delay * 250)
    Peers.fail_first(failed_tries % 3, FakeResponse {
      status: 503,
      headers: [("retry-after", "{retry_after}")],
      delay_ms: delay * 250,
    })

    started = scenarios.now()
    _ = fleetp_on_prometheus_and_idle(with_newcomers(20), "--time-limit 20s --timeout 5s")
    expect scenarios.now() - started <= 25_500  // The catalogs take a moment too.
  })
}

test "a Prometheus server that's given for both options gets 16 queries at once, and no more" {
  with_monitors(() => {
    Peers.set_delay(1000)
    expect fleetp_on_one_prometheus(with_newcomers(20)).stdout
      .contains("Counted 40,040 requests in 20 clusters")
    arrivals = Peers.queries[2..].map(request => request.at)
    expect arrivals.size == 80
    expect arrivals.map(now => arrivals.count(came => came <= now < came + 1s)).max() == 16
  })
}

test "whatever fails, a Prometheus cluster is counted exactly or not at all" {
  with_monitors(() => {
    is_new = each(true, false)
    returned = with_newcomer().with_source("x", "q", [(-900, [0, 0, 10])])
    set_peer("a", :flaky(30))

    // The simulation may set the clock back, which would move the default window.
    scenarios.wait(48h)
    server = if is_new { with_newcomer() } else { returned }
    run = simulate(() => fleetp_on_one_prometheus(server, "--end 2027-03-01T09:00:00Z"))
    if run.exit_code is 137 | 143 { return }  // The simulation ended it by SIGKILL or SIGTERM.
    if run.stderr.contains("the report was lost") {
      expect run.exit_code == 4
      return
    }

    if is_new and has_counted(run, "2,150", 55) {
      expect run.exit_code == if run.stdout.contains("No catalog") { 3 } else { 1 }
    } else {
      expect run.exit_code == 3 and run.stdout.contains("Counted 0 requests")
      expect run.stdout.contains("Didn't answer: x") or run.stdout.count("No catalog") == 2
    }
  })
}

// ## The same histograms by either API

type EdgeBits = Int where 0 <= it < 32

// A monitor's histogram of a cluster. `counts` has the requests of 100 ms, 200 ms and so on.
// Prometheus also had `old_edges` earlier in the hour.
data Watched { counts: [Few; 6], edges: EdgeBits, old_edges: EdgeBits }

// Unless the monitors differ, B's counts are A's.
data Watchers { a: Watched?, b: Watched?, differ: Bool }
type Clusters = List<Watchers> where it.size <= 5

fn millis_of(bits: EdgeBits) -> List<Int> { fleet.set_bits(bits).map(bit => 100 * (bit + 1)) }

fn les_of(millis: [Int]) -> Text { millis.map(ms => "{ms}e-3 ").join("") + "+Inf" }

// Has the monitor give this histogram by both APIs.
fn offer_twice(monitor: Monitor, cluster: Str, watched: Watched) {
  times = List.filled_by(6, i => List.filled(watched.counts[i], 100_000 * (i + 1))).join([])
  millis = millis_of(watched.edges)
  Peers.add_cluster(offer(monitor, cluster, cluster, millis), times)

  within = (millis + [600]).map(ms => Int(times.count(time => time <= ms * 1000)))
  scrapes = [(-10, within.map(_ => 7)), (290, within.map(total => total + 7))]
  old_millis = millis_of(watched.old_edges)
  server = (Peers.prometheus.get(monitor.name) else FakePrometheus {})
    .with_source(cluster, "p", scrapes, les_of(millis))
    .with_source(cluster, "p", [(-900, List.filled(old_millis.size + 1, 0))], les_of(old_millis))
  Peers.serve(monitor.name, server)
}

test "the same histograms give the same report, whichever API they came by" (
  clusters: Clusters,
  target: Few,
  share: Few,
  top: Few,
) {
  with_monitors(() => {
    Peers.watch(Fleet { times: Map(), groups: [] })
    for i, cluster in clusters {
      if cluster.a is some(a) { offer_twice(:a, "c{i}", a) }
      if cluster.b is some(b) {
        counts = if cluster.a is some(a) and not cluster.differ { a.counts } else { b.counts }
        offer_twice(:b, "c{i}", Watched { ..b, counts })
      }
    }

    for monitor in Monitor.all {
      offer_twice(monitor, idle, Watched { counts: [0; 6], edges: 0, old_edges: 0 })
    }

    question = "--target {200 + 50 * target}ms --percentile {30 + 20 * share} --top {top + 1}"
    expected = fleetp(question)
    for metrics in ["--metric-a rt", "--metric-b rt", "--metric-a rt --metric-b rt"] {
      expect fleetp("{question} {metrics}") == expected
    }
  })
}

// ## Long lists of names

fn break_histograms(peer: Str) {
  set_peer_behavior(peer, Behavior { path: "/histogram", response: :status(500) })
}

test "a list shows ten names, or as many as --max-names says, and counts the rest" {
  with_monitors(() => {
    Peers.watch(ungrouped(numbered(12), numbered(12)))
    break_histograms("b")
    (option, rest) = each(
      ("", "and 2 more"),
      ("--max-names 11", "c11, and 1 more"),
      ("--max-names 12", "c11, c12"),
    )
    expect fleetp("--target 250ms {option}") == CommandResult {
      stdout: """
        p99: at most 100 ms
        Target of 250 ms: met

        Most requests over 250 ms:
          5  c01
          5  c02
          5  c03
          5  c04
          5  c05
          No other counted cluster had more than 5

        Counted 12,000 requests in 12 clusters, from 12 histograms
        Window: 2027-03-01T08:55:00.000Z to 2027-03-01T09:00:00.000Z

        Histograms that couldn't be read:
          c01, c02, c03, c04, c05, c06, c07, c08, c09, c10, {rest} on B: the peer responded with 500

        """,
    }
  })
}

test "the number left out has commas, and the slow list keeps its rows" {
  with_monitors(() => {
    Peers.watch(ungrouped(numbered(1200), numbered(1200)))
    break_histograms("b")
    run = fleetp("--target 250ms --max-names 1")
    expect run.exit_code == 0 and run.stdout.count("\n  5  c") == 5
    expect run.stdout.ends_with("\n  c0001, and 1,199 more on B: the peer responded with 500\n")
  })
}

test "a shared count, a group's clusters and each monitor's failures are all shortened" {
  with_monitors(() => {
    var fleet = ungrouped(numbered(12), numbered(12))
    fleet.broken = Set.of(fleet.groups.map(group => group.label()))
    fleet.groups.push(offer(:a, "all", numbered(12).join(" "), [100, 250]))
    Peers.watch(fleet)
    expect fleetp("--target 250ms --max-names 2 --groups") == CommandResult {
      stdout: """
        p99: at most 100 ms
        Target of 250 ms: met

        Most requests over 250 ms:
          60  c01, c02, and 10 more (together)

        Counted 12,000 requests in 12 clusters, from 1 histogram
        Window: 2027-03-01T08:55:00.000Z to 2027-03-01T09:00:00.000Z
          all on A: c01, c02, and 10 more

        Histograms that couldn't be read:
          c01, c02, and 10 more on A: the peer responded with 500
          c01, c02, and 10 more on B: the peer responded with 500

        """,
    }
  })
}

test "the list of restarted histograms is shortened, and each is one name" {
  with_monitors(() => {
    var server = FakePrometheus {}
    for cluster in numbered(6) {
      server = server.with_source(cluster, "p", [
        (-10, [100, 110, 120]),
        (140, [150, 150, 155]),
        (290, [980, 980, 1000]),
      ])
    }

    for peer in ["a", "b"] { Peers.serve(peer, server) }
    run = fleetp("--target 250ms --metric-a rt --metric-b rt --max-names 3")
    expect run.exit_code == 1 and run.stdout.contains("Counted 6,000 requests")
    expect run.stdout.ends_with(
      "09:00:00.000Z\nRestarted or stopped, so some requests may be missing: "
        + "c01 on A, c01 on B, c02 on A, and 9 more\n"
    )
  })
}

test "every cluster that didn't answer is still named beside the result" {
  with_monitors(() => {
    Peers.watch(ungrouped(numbered(12), numbered(12)))
    for peer in ["a", "b"] { break_histograms(peer) }
    (option, more) = each(("", 2), ("--max-names 1", 11))
    run = fleetp("--target 250ms {option}")
    expect run.exit_code == 3
    expect run.stdout.lines()[2] == "Didn't answer: {numbered(12).join(", ")}"
    expect run.stdout.ends_with(", and {more} more on B: the peer responded with 500\n")
  })
}

// A tick becomes a millisecond.
fn Sketch.servable_fleet(self) -> Fleet {
  var fleet = @fleet(is_healthy: false)
  fleet.times = Map.of_pairs(fleet.times.map((name, ticks) => (name, ticks.map(at => at * 1000))))
  fleet.groups = fleet.groups.map(
    group => offer(group.monitor, group.name, group.clusters.keys().join(" "), group.edges)
  )
  fleet
}

// Shortens a line of a report that was printed whole. In a sketch's report, the lists that may be
// shortened are the indented lines, and a name is a letter and its digits.
fn shortened_by_model(line: Str, max_names: Size) -> Text {
  pieces = line.split_text(", ").map(piece => Text(piece))
  if not line.starts_with("  ") or pieces.size <= max_names { return line }
  after_list = pieces[pieces.size - 1].cut(' ').1.map(words => " {words}") else ""
  "{pieces[..max_names].join(", ")}, and {pieces.size - max_names} more{after_list}"
}

test "--max-names changes only the lists, and no other word, exit code or call" (
  sketch: Sketch,
  target: Tick,
  limit: Few,
  failing: Few,
) {
  with_monitors(() => {
    Peers.watch(sketch.servable_fleet())

    // A sketch alone seldom has several clusters that are silent, or that share a count.
    for i in 0..2 * failing {
      for monitor in Monitor.all { Peers.break_group("c{i} on {monitor.label}") }
    }

    question = "--target {target + 1}ms --percentile 60 --groups --end 2027-03-01T09:00:00Z"
    whole = fleetp("{question} --max-names 1000000")
    calls = Peers.calls.map((label, times) => (label, times.size))

    lines = whole.stdout.lines().map(line => shortened_by_model(line, limit + 1) + "\n")
    expect fleetp("{question} --max-names {limit + 1}")
      == CommandResult { ..whole, stdout: lines.join("") }
    expect Peers.calls.map((label, times) => (label, times.size))
      == calls.map(((label, tries)) => (label, 2 * tries))
  })
}
