const window = Window { start: Moment.from_seconds(1000), end: Moment.from_seconds(1300) }

// Each scrape is its seconds after the window's start, and a total for each `le`.
fn source(name: Str, les: Str, scrapes: [(Int, List<Int?>)]) -> List<Series> {
  bounds = les.words().map(le => Bound.read(le) else panic("it's an edge"))
  List.filled_by(bounds.size, i => Series {
    source: [("instance", name)],
    bound: bounds[i],
    samples: scrapes.map(((second, totals)) => {
      Scrape { at: window.start + 1s * second, value: totals[i] }
    }),
  })
}

fn steady() -> List<Series> {
  source("p", "0.1 0.25 +Inf", [(-10, [50, 50, 51]), (290, [145, 149, 151])])
}

fn edge_of(le: Str) -> Int? { Bound.read(le).map(bound => Int(bound.edge)) }

test edge_of {
  "0.25"                => 250_000
  "0.25000000000000006" => 250_000
  "0.24999999999999997" => 250_000
  "0.2500005"           => 250_001
  "0.2500004999"        => 250_000
  "5e-07"               => 1
  "0"                   => 0
  "1e+06"               => 1_000_000_000_000
  "+Inf"                => endless
  "-Inf"                => none
  "NaN"                 => none
  "-0.000001"           => none
  "3e12"                => none
  "1e300"               => none
  ""                    => none
}

test "running totals become each bucket's own requests" {
  expect tally(steady(), window) == Tally {
    edges: [100_000, 250_000],
    counts: [95, 4, 1],
    new_sources: Set(),
    is_interrupted: false,
  }
}

test "edges that coincide are merged" {
  found = tally(source("p", "0.2500001 0.25 +Inf", [(0, [0, 0, 0]), (300, [7, 5, 8])]), window)
  expect found.edges == [250_000] and found.counts == [7, 1]
}

test "a source is the same when the spelling of its edges changes" {
  series = source("p", "1 +Inf", [(0, [5, 5])]) + source("p", "1.0 +Inf", [(300, [7, 8])])
  expect tally(series, window).counts == [2, 1]
}

test "a series that's sent twice is counted once" {
  expect tally(steady() + steady(), window) == tally(steady(), window)
}

test "only the used scrapes decide which edges are kept" {
  (second, edges) = each((-11, 2), (-9, 1), (150, 1), (301, 2))
  series = steady() + source("p", "0.25 +Inf", [(second, [50, 51])])
  expect tally(series, window).edges.size == edges
}

test "a fall in a bucket that isn't kept is no restart" {
  series = source("p", "0.1 0.25 +Inf", [(0, [5, 10, 10]), (300, [12, 13, 13])])
  expect tally(series, window).counts == [12, 1, 0] and tally(series, window).is_interrupted

  coarse = tally(series + source("q", "0.25 +Inf", [(0, [0, 0]), (300, [0, 0])]), window)
  expect coarse.counts == [3, 0] and not coarse.is_interrupted
}

test "a source has stopped if it has no scrape in the two minutes up to the end" {
  (second, has_stopped) = each((-120, false), (-119, true), (180, true), (181, false))
  series = steady() + source("q", "+Inf", [(second, [0])])
  expect tally(series, window).is_interrupted == has_stopped
}

test "a source is new if it has no scrape in the two minutes up to the start" {
  (second, is_new) = each((-120, true), (-119, false), (0, false), (1, true))
  found = tally(steady() + source("q", "+Inf", [(second, [10]), (300, [30])]), window)
  expect (found.new_sources.size, found.counts[0]) == if is_new { (1, 130) } else { (0, 120) }
}

fn refusal(series: [Series], during: Window = window) -> Text {
  _ = tally(series, during) catch e { return e.reason }
  ""
}

test "a cluster needs a scrape near each end of the window" {
  expect refusal([]).contains("window's start")
  expect refusal(source("p", "+Inf", [(each(-120, 1), [0]), (300, [0])])).contains("window's start")
  expect refusal(source("p", "+Inf", [(0, [0]), (each(180, 301), [0])])).contains("window's end")
  expect refusal(source("p", "+Inf", [(-119, [0])]) + source("q", "+Inf", [(181, [0])])) == ""
}

test "a short window needs a scrape inside it" {
  short = Window { ..window, end: window.start + 30s }
  before = source("p", "+Inf", [(-70, [0]), (-20, [0])]) + source("q", "+Inf", [(0, [0])])
  expect refusal(before, short).contains("window's end")
  found = tally(before + source("p", "+Inf", [(30, [4])]), short)
  expect found.counts == [4] and not found.is_interrupted
}

test "a scrape that makes no sense is refused if it's used, even for an edge that isn't kept" {
  (les, totals, reason) = each<(Str, List<Int?>, Str)>(
    ("0.1 0.25", [50, 50], "no +Inf"),
    ("0.05 +Inf", [none, 51], "whole number"),
    ("0.05 +Inf", [-1, 51], "whole number"),
    ("0.05 +Inf", [52, 51], "fall"),
    ("0.25 0.2500001 +Inf", [50, 49, 51], "fall"),
  )
  expect refusal(steady() + source("p", les, [(each(0, 150), totals)])).contains(reason)
  expect refusal(steady() + source("p", les, [(each(-11, 301), totals)])) == ""
}
