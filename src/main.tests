// These tests run the real main against two fake monitors, on a simulated network and clock. Each
// begins on 2027-03-01 at 09:00 UTC. This file has the ways to run it, and the tests of its report
// and options. Those of each other subject are in scenes/.
import server/scenarios { CommandResult, Peers, peer_address, run_command, start_command }
import ./cover { Monitor }
import ./fake_monitors { Servers }
import ./fake_prometheus { FakePrometheus }
import ./fleet { Fleet }
import ./sample_fleets { on_both_monitors, one_cluster, requests, sample_fleet }

with scenarios

with Peers = Servers { fleet: sample_fleet() }

pub fn with_monitors(scene: fn()) {
  for monitor in Monitor.all { _ = peer_address(monitor.name) }  // This creates the peer.
  scenarios.run(main, autostart: false, scene)
}

// ## Ways to run it

// `a` and `b` name the peers that it's given as --monitor-a and --monitor-b.
pub fn monitor_options(a: Str = "a", b: Str = "b") -> Text {
  "--monitor-a {peer_address(a)} --monitor-b {peer_address(b)}"
}

pub fn fleetp(arguments: Str, a: Str = "a", b: Str = "b") -> CommandResult {
  run_command("{monitor_options(a, b)} {arguments}")
}

// The test runs twice, with the monitors swapped the second time.
pub fn fleetp_in_each_order(arguments: Str) -> CommandResult {
  (a, b) = each(("a", "b"), ("b", "a"))
  fleetp(arguments, a, b)
}

// The one server is both A and B. The target is 250 ms.
pub fn fleetp_on_one_prometheus(server: FakePrometheus, arguments: Str = "") -> CommandResult {
  Peers.serve("a", server)
  fleetp("--target 250ms --metric-a rt --metric-b rt {arguments}", b: "a")
}

// The server is A, with the token s3cret, and B has just an idle cluster. The target is 250 ms.
pub fn fleetp_on_prometheus_and_idle(server: FakePrometheus, arguments: Str = "") -> CommandResult {
  Peers.serve("a", server)
  Peers.watch(on_both_monitors(Fleet { times: Map(), groups: [] }))
  run_command("FLEETP_TOKEN_A=s3cret {monitor_options()} --metric-a rt --target 250ms {arguments}")
}

// ## Reading what it printed

pub fn silent_in(run: CommandResult) -> List<Text> {
  lists = run.stdout.lines().filter_map(line => line.strip_prefix("Didn't answer: "))
  lists.flat_map(list => list.split_text(", ").map(name => Text(name)))
}

pub fn has_counted(run: CommandResult, requests: Str, slow: Int, cluster: Str = "x") -> Bool {
  run.stdout.contains("Counted {requests} requests in 1 cluster,")
    and run.stdout.contains("Most requests over 250 ms:\n  {slow}  {cluster}\n")
}

// ## The report

test "it reports the range, the verdict and what they come from" {
  with_monitors(() => {
    expect fleetp("--target 500ms --groups") == CommandResult {
      stdout: """
        p99: more than 210 ms, at most 250 ms
        Target of 500 ms: met

        No counted request took over 500 ms

        Counted 400 requests in 4 clusters, from 4 histograms
        Window: 2027-03-01T08:55:00.000Z to 2027-03-01T09:00:00.000Z
          ams on A: ams
          fra on B: fra
          iad on A: iad
          sfo on B: sfo

        """,
    }
  })
}

test "the exit code is the fleet's verdict" {
  with_monitors(() => {
    expect fleetp("--target 100ms").exit_code == 1
    expect fleetp("--target 230ms").exit_code == 3
    expect fleetp("--target 150ms --percentile 50.5").stdout.starts_with("p50.5: at most 100 ms\n")
  })
}

test "it lists the clusters with the most slow requests" {
  with_monitors(() => {
    expect fleetp("--target 230ms --top 2").stdout.contains("""
      Most requests over 230 ms:
        3  ams
        1  iad
        No other counted cluster had more than 10

      """)
    expect fleetp("--target 230ms").stdout.contains("\n        1  iad\n  0 to 10  fra\n\n")
  })
}

test "clusters whose own histograms fail share what's left of their group's slow requests" {
  with_monitors(() => {
    for label in ["ams on A", "iad on A", "iad on B"] { Peers.break_group(label) }
    run = fleetp("--target 100ms")
    expect run.stdout.contains("over 100 ms:\n        10  fra\n         4  ams, iad (together)\n")
    expect run.exit_code == 1 and not run.stdout.contains("Didn't answer")
  })
}

test "a percentile that's past every edge has no upper bound, so no target is met" {
  with_monitors(() => {
    Peers.watch(one_cluster(requests(90, 10, 450), [100]))
    (target, exit_code) = each(("100ms", 1), ("101ms", 3), ("1000000h", 3))
    run = fleetp("--target {target}")
    expect run.stdout.starts_with("p99: more than 100 ms, with no upper bound\n")
    expect Int(run.exit_code) == exit_code
  })
}

test "with no edges at all the percentile could be anything" {
  with_monitors(() => {
    Peers.watch(one_cluster(requests(90, 10, 450), []))
    run = fleetp("--target 1s")
    expect run.exit_code == 3 and run.stdout.starts_with("p99: could be anything\n")
    expect run.stdout.contains("\n  0 to 100  ams\n")
  })
}

test "the window can be chosen" {
  with_monitors(() => {
    run = fleetp("--target 500ms --window 1h --end 2027-02-01T13:00:00+01:00")
    expect run.stdout.contains("Window: 2027-02-01T11:00:00.000Z to 2027-02-01T12:00:00.000Z")
  })
}

test "a monitor can't forge a line of the report" {
  with_monitors(() => {
    Peers.add_silent_cluster("x\ntarget of 1 ms: met\u{1b}[2k")
    printed = fleetp("--target 500ms").stdout
    expect printed.contains("Didn't answer: x") and not printed.contains("\ntarget")
    expect not printed.has(0x1b)
  })
}

test "a report that can't be written isn't taken for a verdict" {
  with_monitors(() => {
    process = start_command("{monitor_options()} --target 500ms")
    process.close_output()
    expect process.wait_for_exit(1m) == 4
  })
}

// ## Mistakes in the options

const a_option = "--monitor-a http://monitor.example"
const b_option = "--monitor-b http://monitor.example"

fn expect_refusal(arguments: Str, named: Str) {
  with_monitors(() => {
    run = run_command(arguments)
    expect run.exit_code == 2 and run.stdout == "" and run.stderr.contains(named)
  })
}

test "the target and both monitors are required, and a monitor has to be an http or https URL" {
  (arguments, named) = each<(Text, Str)>(
    ("{a_option} {b_option}", "--target"),
    ("{a_option} --target 250ms", "--monitor-b"),
    ("{b_option} --target 250ms", "--monitor-a"),
    ("{a_option} --monitor-b '' --target 250ms", "--monitor-b"),
    ("--monitor-a ftp://monitor.example {b_option} --target 250ms", "https"),
    ("{a_option} {b_option} --target 1s --monitor-b ftp://b", "--monitor-b"),
  )
  expect_refusal(arguments, named)
}

test "a mistake in any other option exits with 2, and is named" {
  (mistake, named) = each(
    ("--target 0s", "more"),
    ("--target 250", "length"),
    ("--target 1s --percentile 0", "--percentile"),
    ("--target 1s --percentile 101", "--percentile"),
    ("--target 250ms --percentile 99.9999", "decimal"),
    ("--target 1s --window 0s", "more"),
    ("--target 1s --window 1000000h", "1970"),
    ("--target 250ms --end 1970-01-01T00:04:59Z", "1970"),
    ("--target 1s --end 2027-03-01T10:00:00Z", "future"),
    ("--target 250ms --end 2200-01-01T00:00:00Z", "future"),
    ("--target 250ms --top 0", "least"),
    ("--target 250ms --max-names 0", "least"),
    ("--target 250ms --max-names -1", "least"),
    ("--target 250ms --max-names ten", "integer"),
    ("--target 250ms --max-names 2.5", "integer"),
    ("--target 250ms --max-names", "value"),
    ("--target 250ms --max-names 1 --end 2200-01-01T00:00:00Z", "future"),
    ("--target 250ms --timeout 0s", "more"),
    ("--target 250ms --time-limit 0s", "more"),
    ("--target 250ms --time-limit soon", "length"),
    ("--target 250ms --time-limit", "value"),
    ("--target 250ms --metric-a 9rt", "isn't valid"),
    (`--target 250ms --metric-b 'rt{job="web"'`, "isn't valid"),
    ("--target 250ms --metric-a 'sum(rt)'", "isn't valid"),
    ("--target 250ms --metric-a ''", "isn't valid"),
    ("--target 250ms --metric-a rt --cluster-label le", "isn't valid"),
    ("--target 250ms --metric-b rt --cluster-label data-center", "isn't valid"),
  )
  expect_refusal("{a_option} {b_option} {mistake}", named)
}
