// Prometheus scrapes that may hold requests from before the window.
import server/scenarios { CommandResult, Peers }
import ../cover { Monitor }
import ../fake_monitors { Servers }
import ../fake_prometheus { FakePrometheus, one_source }
import ../main { fleetp_on_one_prometheus, has_counted, with_monitors }
import ../sample_fleets { sample_fleet }

with scenarios

with Peers = Servers { fleet: sample_fleet() }

const lifetime = 10_000_000

// Each total is so many more than the requests of a long life.
fn aged(totals: [Int]) -> List<Int> { totals.map(total => lifetime + total) }

fn has_no_answer(run: CommandResult, reason: Str) -> Bool {
  run.exit_code == 3
    and run.stdout.contains("\nDidn't answer: x\n")
    and Monitor.all.all(monitor => run.stdout.contains("\n  x on {monitor.label}: {reason}"))
}

const too_many_new = "most of its requests are in new sources' first scrapes"

test "a process whose labels change doesn't bring in its whole lifetime" {
  with_monitors(() => {
    run = fleetp_on_one_prometheus(
      FakePrometheus {}
        .with_source("x", "p", [(-10, aged([0, 0, 0])), (200, aged([0, 0, 200]))])
        .with_source("x", "q", [(230, aged([0, 0, 250])), (290, aged([0, 0, 300]))])
    )
    expect has_no_answer(run, too_many_new)
  })
}

// The source p has this many fast requests, and q has just one scrape.
fn with_first_scrape(fast: Int, totals: List<Int>) -> FakePrometheus {
  one_source([(-10, [0, 0, 0]), (290, [fast, fast, fast])]).with_source("x", "q", [(290, totals)])
}

test "a new source may begin with as many requests as the rest of its cluster had" {
  with_monitors(() => {
    run = fleetp_on_one_prometheus(with_first_scrape(2000, [1900, 1900, 2000]))
    expect run.exit_code == 1 and has_counted(run, "4,000", 100)
    expect has_no_answer(
      fleetp_on_one_prometheus(with_first_scrape(2000, [1900, 1900, 2001])),
      too_many_new,
    )
  })
}

test "a new source may begin with 1,000 requests, even in an idle cluster" {
  with_monitors(() => {
    run = fleetp_on_one_prometheus(with_first_scrape(0, [1000, 1000, 1000]))
    expect run.exit_code == 0 and run.stdout.contains("Counted 1,000 requests in 1 cluster,")
    expect has_no_answer(
      fleetp_on_one_prometheus(with_first_scrape(0, [1001, 1001, 1001])),
      too_many_new,
    )
  })
}

const maybe_restarted = "a bucket's count fell but no total did"

test "a scrape that's off by one request doesn't bring in a process's whole lifetime" {
  with_monitors(() => {
    first = (-10, aged([0, 50, 50]))
    last = (290, aged([800, 850, 1050]))
    run = fleetp_on_one_prometheus(one_source([first, (140, aged([400, 450, 550])), last]))
    expect run.exit_code == 1 and has_counted(run, "1,000", 200)

    torn = fleetp_on_one_prometheus(one_source([first, (140, aged([401, 450, 550])), last]))
    expect has_no_answer(torn, maybe_restarted)
  })
}

test "a running total that falls is a restart at any size" {
  with_monitors(() => {
    run = fleetp_on_one_prometheus(one_source([(-10, aged([0, 0, 0])), (290, [4900, 4900, 5000])]))
    expect run.exit_code == 1 and has_counted(run, "5,000", 100)
    expect run.stdout.ends_with("may be missing: x on A, x on B\n")
  })
}

test "a fall in just a bucket's own count is a restart up to a size of 1,000" {
  with_monitors(() => {
    run = fleetp_on_one_prometheus(one_source([(-10, [100, 110, 120]), (290, [980, 980, 1000])]))
    expect run.exit_code == 1 and has_counted(run, "1,000", 20)
    expect run.stdout.ends_with("may be missing: x on A, x on B\n")

    larger = fleetp_on_one_prometheus(one_source([(-10, [100, 110, 120]), (290, [980, 980, 1001])]))
    expect has_no_answer(larger, maybe_restarted)
  })
}

// The source q was there half an hour before the window, and comes back inside it.
fn with_rare_series(totals: List<Int>) -> FakePrometheus {
  one_source([(-10, [0, 0, 0]), (290, [2000, 2000, 2000])])
    .with_source("x", "q", [(-1800, [1, 1, 1]), (120, totals), (290, totals)])
}

test "a rare series that comes back doesn't silence its cluster" {
  with_monitors(() => {
    run = fleetp_on_one_prometheus(with_rare_series([0, 0, 2]))
    expect run.exit_code == 0 and has_counted(run, "2,002", 2)
    expect has_no_answer(
      fleetp_on_one_prometheus(with_rare_series([1001, 1001, 1001])),
      "a source came back",
    )
  })
}

// A source that begins inside the window, and what it had half an hour before, if it was there.
data Arrival { first: Traffic, earlier: Traffic? }
type Arrivals = List<Arrival> where it.size <= 5

table Traffic | size: Int {
  unused      | 0
  rare        | 2
  at_limit    | 1000
  over_limit  | 1001
}

test "the hour before only matters for a source that begins with over 1,000 requests" (
  arrivals: Arrivals,
) {
  with_monitors(() => {
    var server = FakePrometheus {}.with_source("x", "p", [(0, [0]), (300, [10_000])], "+Inf")
    for i, arrival in arrivals {
      server = server.with_source("x", "q{i}", [(120, [arrival.first.size])], "+Inf")
      if arrival.earlier is some(earlier) {
        server = server.with_source("x", "q{i}", [(-1800, [earlier.size])], "+Inf")
      }
    }

    run = fleetp_on_one_prometheus(server)
    large = arrivals.filter(arrival => arrival.first.size > 1000)
    expect Peers.asked("last_over_time").is_empty() == large.is_empty()
    if large.any(arrival => arrival.earlier is not none) {
      expect has_no_answer(run, "a source came back")
    } else {
      counted = 10_000 + arrivals.sum(arrival => arrival.first.size)
      expect run.stdout.contains("Counted {counted.with_commas()} requests in 1 cluster,")
    }
  })
}
