const window = Window { start: Moment.from_seconds(1000), end: Moment.from_seconds(1300) }

// Each scrape is its seconds after the window's start, and a total for each `le`.
fn source(name: Str, les: Str, scrapes: [(Int, List<Int?>)]) -> List<Series> {
  bounds = les.words().map(le => Bound.read(le) else panic("it's an edge"))
  List.filled_by(bounds.size, i => Series {
    source: [("instance", name)],
    bound: bounds[i],
    samples: scrapes.map(((second, totals)) => {
      Scrape { at: window.start + 1s * second, value: totals[i] }
    }),
  })
}

fn steady() -> List<Series> {
  source("p", "0.1 0.25 +Inf", [(-10, [50, 50, 51]), (290, [145, 149, 151])])
}

fn edge_of(le: Str) -> Int? { Bound.read(le).map(bound => Int(bound.edge)) }

test edge_of {
  "0.25"                => 250_000
  "0.25000000000000006" => 250_000
  "0.24999999999999997" => 250_000
  "0.2500005"           => 250_001
  "0.2500004999"        => 250_000
  "5e-07"               => 1
  "0"                   => 0
  "1e+06"               => 1_000_000_000_000
  "+Inf"                => endless
  "-Inf"                => none
  "NaN"                 => none
  "-0.000001"           => none
  "3e12"                => none
  "1e300"               => none
  ""                    => none
}

test "running totals become each bucket's own requests" {
  expect tally(steady(), window) == Tally {
    edges: [100_000, 250_000],
    counts: [95, 4, 1],
    large_newcomers: Set(),
    is_interrupted: false,
  }
}

test "edges that coincide are merged" {
  found = tally(source("p", "0.2500001 0.25 +Inf", [(0, [0, 0, 0]), (300, [7, 5, 8])]), window)
  expect found.edges == [250_000] and found.counts == [7, 1]
}

test "a source is the same when the spelling of its edges changes" {
  series = source("p", "1 +Inf", [(0, [5, 5])]) + source("p", "1.0 +Inf", [(300, [7, 8])])
  expect tally(series, window).counts == [2, 1]
}

test "a series that's sent twice is counted once" {
  expect tally(steady() + steady(), window) == tally(steady(), window)
}

test "only the used scrapes decide which edges are kept" {
  (second, edges) = each((-11, 2), (-9, 1), (150, 1), (301, 2))
  series = steady() + source("p", "0.25 +Inf", [(second, [50, 51])])
  expect tally(series, window).edges.size == edges
}

test "a fall in a bucket that isn't kept is no restart" {
  series = source("p", "0.1 0.25 +Inf", [(0, [5, 10, 10]), (300, [12, 13, 13])])
  expect tally(series, window).counts == [12, 1, 0] and tally(series, window).is_interrupted

  coarse = tally(series + source("q", "0.25 +Inf", [(0, [0, 0]), (300, [0, 0])]), window)
  expect coarse.counts == [3, 0] and not coarse.is_interrupted
}

test "a source has stopped if it has no scrape in the two minutes up to the end" {
  (second, has_stopped) = each((-120, false), (-119, true), (180, true), (181, false))
  series = steady() + source("q", "+Inf", [(second, [0])])
  expect tally(series, window).is_interrupted == has_stopped
}

test "a source is new if it has no scrape in the two minutes up to the start" {
  (second, is_new) = each((-120, true), (-119, false), (0, false), (1, true))
  late = source("q", "+Inf", [(second, [1010]), (150, [1030]), (300, [3030])])
  found = tally(steady() + late, window)
  expect (found.large_newcomers.size, found.counts[0]) == if is_new { (1, 3130) } else { (0, 2120) }
}

fn refusal(series: [Series], during: Window = window) -> Text {
  _ = tally(series, during) catch e { return e.reason }
  ""
}

test "a cluster needs a scrape near each end of the window" {
  expect refusal([]).contains("window's start")
  expect refusal(source("p", "+Inf", [(each(-120, 1), [0]), (300, [0])])).contains("window's start")
  expect refusal(source("p", "+Inf", [(0, [0]), (each(180, 301), [0])])).contains("window's end")
  expect refusal(source("p", "+Inf", [(-119, [0])]) + source("q", "+Inf", [(181, [0])])) == ""
}

test "a short window needs a scrape inside it" {
  short = Window { ..window, end: window.start + 30s }
  before = source("p", "+Inf", [(-70, [0]), (-20, [0])]) + source("q", "+Inf", [(0, [0])])
  expect refusal(before, short).contains("window's end")
  found = tally(before + source("p", "+Inf", [(30, [4])]), short)
  expect found.counts == [4] and not found.is_interrupted
}

test "a scrape that makes no sense is refused if it's used, even for an edge that isn't kept" {
  (les, totals, reason) = each<(Str, List<Int?>, Str)>(
    ("0.1 0.25", [50, 50], "no +Inf"),
    ("0.05 +Inf", [none, 51], "whole number"),
    ("0.05 +Inf", [-1, 51], "whole number"),
    ("0.05 +Inf", [52, 51], "fall"),
    ("0.25 0.2500001 +Inf", [50, 49, 51], "fall"),
  )
  expect refusal(steady() + source("p", les, [(each(0, 150), totals)])).contains(reason)
  expect refusal(steady() + source("p", les, [(each(-11, 301), totals)])) == ""
}

// ## A slow model, from the rules in README.md and NOTES.md

// Scrapes come on whole minutes, so many are just at the end of a span.
type Minute = Int where -3 <= it <= 6
type Few = Int where 0 <= it <= 3
type Instance = p | q | r

// Sizes come to just 1,000, and to just over it.
table Scale | factor: Int {
  ones      | 1
  quarters  | 250
  thirds    | 334
}

// `own` has the requests of 100 ms, 200 ms, 200.0001 ms, and longer. A scrape may lack one `le`.
data ModelScrape { instance: Instance, minute: Minute, own: [Few; 4], scale: Scale, lacks: Few }

const model_les: List<Text> = ["0.1", "0.2", "0.2000001", "+Inf"]
const model_edges: List<Micros> = [100_000, 200_000, 200_000, endless]

fn ModelScrape.has_le(self, i: Int) -> Bool { i == 3 or i != @lacks }

fn ModelScrape.within(self, i: Int) -> Int { @own[..i + 1].sum(few => few * @scale.factor) }

fn ModelScrape.size(self) -> Int { @within(3) }

fn ModelScrape.total_at(self, edge: Int) -> Int? {
  var found: Int? = none
  for i in 0..4 {
    if @has_le(i) and model_edges[i] == edge { found = @within(i) }
  }

  found
}

fn ModelScrape.is_below(self, other: ModelScrape, edge: Int) -> Bool {
  @total_at(edge) is some(own) and other.total_at(edge) is some(others) and own < others
}

fn ModelScrape.counts(self, kept: [Micros]) -> List<Int> {
  totals = [0] + kept.map(edge => @total_at(edge) else panic("it's kept"))
  List.filled_by(kept.size, i => totals[i + 1] - totals[i])
}

fn ModelScrape.series(self) -> List<Series> {
  List.filled_by(4, i => Int(i)).filter(i => @has_le(i)).flat_map(i => {
    source(@instance.name, model_les[i], [(60 * @minute, [@within(i)])])
  })
}

fn model(scrapes: [ModelScrape]) -> Tally? {
  used = scrapes.filter(scrape => {
    is_superseded = scrapes.any(other => {
      other.instance == scrape.instance and scrape.minute < other.minute <= 0
    })

    -2 < scrape.minute <= 5 and not is_superseded
  })

  if not used.any(scrape => scrape.minute <= 0) { return none }
  if not used.any(scrape => scrape.minute > 3) { return none }

  kept = Set.of(model_edges).keys().filter(edge => used.all(s => s.total_at(edge) is not none))
  var counts = List.filled(kept.size, Count(0))
  var large_newcomers = Set<Source>()
  var is_interrupted = false
  var first_sizes = 0
  for scrape in used {
    own = used.filter(other => other.instance == scrape.instance)
    if own.all(other => other.minute <= 3) { is_interrupted = true }
    if scrape.minute <= 0 { continue }

    var rise = scrape.counts(kept)
    if own.filter(other => other.minute < scrape.minute).max_by(other => other.minute)
        is some(last) {
      difference = List.filled_by(kept.size, i => rise[i] - last.counts(kept)[i])
      if difference.all(count => count >= 0) {
        rise = difference
      } else if scrape.size() <= 1000 or kept.any(edge => scrape.is_below(last, edge)) {
        is_interrupted = true
      } else {
        return none
      }
    } else {
      if scrape.size() > 1000 { large_newcomers.add([("instance", scrape.instance.name)]) }
      first_sizes += scrape.size()
    }

    for i, count in rise { counts[i] += count }
  }

  if first_sizes > 1000 and first_sizes > counts.sum() - first_sizes { return none }
  Tally {
    edges: Edges(kept.filter(edge => edge != endless)),
    counts,
    large_newcomers,
    is_interrupted,
  }
}

test "any scrapes, in any order, are counted as the model counts them" (
  drawn: List<ModelScrape>,
  is_covered: Bool,
) {
  ends: List<Minute> = if is_covered { [-1, 4] } else { [] }
  cover = ends.map(minute => {
    ModelScrape { instance: :p, minute, own: [1, 1, 1, 1], scale: :ones, lacks: 3 }
  })

  scrapes = Map.of(cover + drawn, scrape => ((scrape.instance, scrape.minute), scrape)).values()
  expect_as_model(scrapes.map(scrape => ModelScrape { ..scrape, scale: :ones }))
  expect_as_model(scrapes)
}

fn expect_as_model(scrapes: [ModelScrape]) {
  series = scrapes.flat_map(scrape => scrape.series())
  match model(scrapes) {
    some(expected) =>
      expect tally(series, window) == expected and tally(series.reversed(), window) == expected
    none => expect tally(series, window) fails Unusable { .. }
  }
}

// ## Processes whose real requests are known

type Lifetime = Int where 0 <= it <= 10_000_000
type Load = Int where 0 <= it <= 400

// It's scraped at the window's start and after each of its five minutes, and never restarts.
data Process { old_requests: Lifetime, minutes: [Interval; 5] }
data Interval { fast: Load, slow: Load, changes_labels: Bool }

fn Process.requests(self) -> Int { @minutes.sum(minute => minute.fast + minute.slow) }

fn Process.series(self, name: Str) -> List<Series> {
  var fast = Int(@old_requests), slow = 0, labels = Text(name)
  var series = source(labels, "0.1 0.25 +Inf", [(0, [fast, fast, fast])])
  for i, minute in @minutes {
    fast += minute.fast
    slow += minute.slow
    if minute.changes_labels { labels += "'" }
    series += source(labels, "0.1 0.25 +Inf", [(60 * (i + 1), [fast, fast + slow, fast + slow])])
  }

  series
}

fn counted_of(processes: [Process]) -> i128? {
  series = List.filled_by(processes.size, i => processes[i].series("p{i}")).join([])
  found = tally(series, window) catch _ { return none }
  found.counts.sum()
}

test "however labels change, old requests are at most 1,000 or as many as the real ones" (
  processes: List<Process>,
) {
  real = processes.sum(process => process.requests())
  counted = counted_of(processes) else return
  expect counted - real <= max(1000, real)
}

// A scrape has `early` requests in its lowest bucket that its higher ones don't have yet.
data Snapshot { fast: Load, slow: Load, early: Few }

test "a scrape that's caught halfway through an update brings in at most 1,000 requests" (
  old_requests: Lifetime,
  snapshots: [Snapshot; 5],
) {
  var fast = Int(old_requests), slow = 3
  var scrapes: List<(Int, List<Int?>)> = [(0, [fast, fast + slow, fast + slow])]
  for i, snapshot in snapshots {
    fast += snapshot.fast
    slow += snapshot.slow
    scrapes.push((60 * (i + 1), [fast + snapshot.early, fast + slow, fast + slow]))
    fast += snapshot.early
  }

  torn = snapshots.count(snapshot => snapshot.early > 0)
  found = tally(source("p", "0.1 0.25 +Inf", scrapes), window) catch _ {
    expect torn > 0
    return
  }

  real = snapshots.sum(snapshot => snapshot.fast + snapshot.slow + snapshot.early)
  expect found.counts.sum() - real <= 1000 * torn
}
