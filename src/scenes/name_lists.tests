// Long lists of names, and --max-names.
import server/scenarios { Behavior, CommandResult, Peers, set_peer_behavior }
import ../cover { Monitor }
import ../fake_monitors { Servers }
import ../fake_prometheus { FakePrometheus }
import ../fleet { Fleet, Sketch, Tick }
import ../main { fleetp, with_monitors }
import ../sample_fleets { Few, numbered, offer, sample_fleet, ungrouped }

with scenarios

with Peers = Servers { fleet: sample_fleet() }

fn break_histograms(peer: Str) {
  set_peer_behavior(peer, Behavior { path: "/histogram", response: :status(500) })
}

test "a list shows ten names, or as many as --max-names says, and counts the rest" {
  with_monitors(() => {
    Peers.watch(ungrouped(numbered(12), numbered(12)))
    break_histograms("b")
    (option, rest) = each(
      ("", "and 2 more"),
      ("--max-names 11", "c11, and 1 more"),
      ("--max-names 12", "c11, c12"),
    )
    expect fleetp("--target 250ms {option}") == CommandResult {
      stdout: """
        p99: at most 100 ms
        Target of 250 ms: met

        Most requests over 250 ms:
          5  c01
          5  c02
          5  c03
          5  c04
          5  c05
          No other counted cluster had more than 5

        Counted 12,000 requests in 12 clusters, from 12 histograms
        Window: 2027-03-01T08:55:00.000Z to 2027-03-01T09:00:00.000Z

        Histograms that couldn't be read:
          c01, c02, c03, c04, c05, c06, c07, c08, c09, c10, {rest} on B: the peer responded with 500

        """,
    }
  })
}

test "the number left out has commas, and the slow list keeps its rows" {
  with_monitors(() => {
    Peers.watch(ungrouped(numbered(1200), numbered(1200)))
    break_histograms("b")
    run = fleetp("--target 250ms --max-names 1")
    expect run.exit_code == 0 and run.stdout.count("\n  5  c") == 5
    expect run.stdout.ends_with("\n  c0001, and 1,199 more on B: the peer responded with 500\n")
  })
}

test "a shared count, a group's clusters and each monitor's failures are all shortened" {
  with_monitors(() => {
    var fleet = ungrouped(numbered(12), numbered(12))
    fleet.broken = Set.of(fleet.groups.map(group => group.label()))
    fleet.groups.push(offer(:a, "all", numbered(12).join(" "), [100, 250]))
    Peers.watch(fleet)
    expect fleetp("--target 250ms --max-names 2 --groups") == CommandResult {
      stdout: """
        p99: at most 100 ms
        Target of 250 ms: met

        Most requests over 250 ms:
          60  c01, c02, and 10 more (together)

        Counted 12,000 requests in 12 clusters, from 1 histogram
        Window: 2027-03-01T08:55:00.000Z to 2027-03-01T09:00:00.000Z
          all on A: c01, c02, and 10 more

        Histograms that couldn't be read:
          c01, c02, and 10 more on A: the peer responded with 500
          c01, c02, and 10 more on B: the peer responded with 500

        """,
    }
  })
}

test "the list of restarted histograms is shortened, and each is one name" {
  with_monitors(() => {
    var server = FakePrometheus {}
    for cluster in numbered(6) {
      server = server.with_source(cluster, "p", [
        (-10, [100, 110, 120]),
        (140, [150, 150, 155]),
        (290, [980, 980, 1000]),
      ])
    }

    for peer in ["a", "b"] { Peers.serve(peer, server) }
    run = fleetp("--target 250ms --metric-a rt --metric-b rt --max-names 3")
    expect run.exit_code == 1 and run.stdout.contains("Counted 6,000 requests")
    expect run.stdout.ends_with(
      "09:00:00.000Z\nRestarted or stopped, so some requests may be missing: "
        + "c01 on A, c01 on B, c02 on A, and 9 more\n"
    )
  })
}

test "every cluster that didn't answer is still named beside the result" {
  with_monitors(() => {
    Peers.watch(ungrouped(numbered(12), numbered(12)))
    for peer in ["a", "b"] { break_histograms(peer) }
    (option, more) = each(("", 2), ("--max-names 1", 11))
    run = fleetp("--target 250ms {option}")
    expect run.exit_code == 3
    expect run.stdout.lines()[2] == "Didn't answer: {numbered(12).join(", ")}"
    expect run.stdout.ends_with(", and {more} more on B: the peer responded with 500\n")
  })
}

// A tick becomes a millisecond.
fn servable_fleet(sketch: Sketch) -> Fleet {
  var fleet = sketch.fleet(is_healthy: false)
  fleet.times = Map.of_pairs(fleet.times.map((name, ticks) => (name, ticks.map(at => at * 1000))))
  fleet.groups = fleet.groups.map(
    group => offer(group.monitor, group.name, group.clusters.keys().join(" "), group.edges)
  )
  fleet
}

// Shortens a line of a report that was printed whole. In a sketch's report, the lists that may be
// shortened are the indented lines, and a name is a letter and its digits.
fn shortened_by_model(line: Str, max_names: Size) -> Text {
  pieces = line.split_text(", ").map(piece => Text(piece))
  if not line.starts_with("  ") or pieces.size <= max_names { return line }
  after_list = pieces[pieces.size - 1].cut(' ').1.map(words => " {words}") else ""
  "{pieces[..max_names].join(", ")}, and {pieces.size - max_names} more{after_list}"
}

test "--max-names changes only the lists, and no other word, exit code or call" (
  sketch: Sketch,
  target: Tick,
  limit: Few,
  failing: Few,
) {
  with_monitors(() => {
    Peers.watch(servable_fleet(sketch))

    // A sketch alone seldom has several clusters that are silent, or that share a count.
    for i in 0..2 * failing {
      for monitor in Monitor.all { Peers.break_group("c{i} on {monitor.label}") }
    }

    question = "--target {target + 1}ms --percentile 60 --groups --end 2027-03-01T09:00:00Z"
    whole = fleetp("{question} --max-names 1000000")
    calls = Peers.calls.map((label, times) => (label, times.size))

    lines = whole.stdout.lines().map(line => shortened_by_model(line, limit + 1) + "\n")
    expect fleetp("{question} --max-names {limit + 1}")
      == CommandResult { ..whole, stdout: lines.join("") }
    expect Peers.calls.map((label, times) => (label, times.size))
      == calls.map(((label, tries)) => (label, 2 * tries))
  })
}
