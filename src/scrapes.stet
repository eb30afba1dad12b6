// Turns a cluster's raw series from Prometheus into the counts of one histogram.
import ./calls { Unusable, Window }
import ./doubt
import ./histogram { Count, Edges, Micros, endless }
import ./rises { Counts, Scrape, lookback }

// A series' `le`, and the edge that it rounds to. That's `endless` for +Inf.
pub data Bound { seconds: F64, edge: Micros }

pub fn Bound.read(le: Str) -> Bound? {
  seconds = try (le.to_float() else le.bytes.to_inf_or_nan())
  if seconds == F64.infinity() { return Bound { seconds, edge: endless } }
  edge = try micros_of(seconds)
  if 0 <= edge < endless { Bound { seconds, edge } } else { none }
}

type Seconds = Decimal(6)

// This rounds the digits that the float prints as, so a half is exactly a half.
pub fn micros_of(seconds: F64) -> Int? { Seconds.from_float(seconds, :half_up)?.units }

// The labels that a source's series have in common, sorted.
pub type Source = List<(Text, Text)>

// A sample's value is none if it isn't a whole number. That only matters if its scrape is used.
pub data Series { source: Source, bound: Bound, samples: List<Scrape<Int?>> }

pub data Tally {
  edges: Edges,
  counts: Counts,
  // These began inside the window with so many requests that they only count if they're new.
  large_newcomers: Set<Source>,
  // A source restarted or stopped, so some requests may be missing.
  is_interrupted: Bool,
}

pub fn tally(series: [Series], window: Window) -> Tally {
  sources = used_scrapes(series, window)
  check_coverage(sources, window)

  kept = common_edges(sources)
  shares = sources.map((source, scrapes) => share_of(source, scrapes, kept, window))
  counts = List.filled_by(kept.size, bucket => Count(shares.sum(share => share.counts[bucket])))
  if doubt.has_too_many_new(shares.sum(share => share.first_size), counts.sum()) {
    fail Unusable {
      reason: "most of its requests are in new sources' first scrapes, and may be old",
    }
  }

  large = shares.filter(share => doubt.is_large_newcomer(share.first_size))
  Tally {
    edges: Edges(copy kept[..kept.size - 1]),
    counts,
    large_newcomers: Set.of(large.map(share => share.source)),
    is_interrupted: shares.any(share => share.is_interrupted),
  }
}

// A cluster has to have been scraped near each end of the window.
fn check_coverage(sources: Map<Source, List<Scrape<Totals>>>, window: Window) {
  if not sources.any((_, scrapes) => scrapes[0].at <= window.start) {
    fail Unusable { reason: "it has no scrape in the two minutes up to the window's start" }
  }

  recent = max(window.start, window.end - lookback)
  if not sources.any((_, scrapes) => last_time(scrapes) > recent) {
    fail Unusable { reason: "it has no later scrape in the two minutes up to the window's end" }
  }
}

// What one source adds to its cluster.
data Share {
  source: Source,
  counts: Counts,
  // The size of its first scrape if it began inside the window, and otherwise 0.
  first_size: Count,
  is_interrupted: Bool,
}

fn share_of(source: Source, scrapes: [Scrape<Totals>], kept: [Micros], window: Window) -> Share {
  counted = scrapes.map(scrape => Scrape { at: scrape.at, value: counts_at(kept, scrape.value) })
  added = rises.since(window.start, counted, kept.size)
  began_inside = counted[0].at > window.start
  has_stopped = last_time(scrapes) <= window.end - lookback
  Share {
    source,
    counts: added.counts,
    first_size: if began_inside { doubt.scrape_size(counted[0].value) } else { 0 },
    is_interrupted: added.has_restarted or has_stopped,
  }
}

// The requests within each edge of one scrape. The edges rise, and the last is `endless`.
type Totals = Map<Micros, Int>

data Sample { bound: Bound, total: Int? }

// Leaves out any source that has no scrape to use.
fn used_scrapes(series: [Series], window: Window) -> Map<Source, List<Scrape<Totals>>> {
  var by_source = Map<Source, Map<Moment, List<Sample>>>()
  for one in series {
    edit by_time = by_source.get_or_insert(one.source, Map())
    for sample in one.samples {
      by_time.get_or_insert(sample.at, []).push(Sample { bound: one.bound, total: sample.value })
    }
  }

  var sources = Map<Source, List<Scrape<Totals>>>()
  for source, by_time in by_source {
    history = by_time.map((at, value) => Scrape { at, value }).sorted_by(scrape => scrape.at)
    used = rises.used(history, window)
    if not used.is_empty() {
      sources[source] = used.map(scrape => Scrape { at: scrape.at, value: totals_of(scrape.value) })
    }
  }

  sources
}

fn totals_of(samples: [Sample]) -> Totals {
  checked = samples.map(sample => {
    if sample.total is some(total) and total >= 0 { return (sample.bound, total) }
    fail Unusable { reason: "a scrape has a total that isn't a whole number from 0" }
  })

  var totals: Totals = Map(), highest = 0
  for (bound, total) in checked.sorted_by(((bound, total)) => (bound.seconds, total)) {
    if total < highest {
      fail Unusable { reason: "a scrape's totals fall as its edges rise" }
    }

    highest = total

    // Where edges coincide, the last of them has the requests of them all.
    totals[bound.edge] = total
  }

  if not totals.has(endless) { fail Unusable { reason: "a scrape has no +Inf bucket" } }
  totals
}

fn last_time(scrapes: [Scrape<Totals>]) -> Moment { scrapes[scrapes.size - 1].at }

fn common_edges(sources: Map<Source, List<Scrape<Totals>>>) -> List<Micros> {
  var kept: List<Micros>? = none
  for _, scrapes in sources {
    for scrape in scrapes {
      kept = (kept else scrape.value.keys()).filter(edge => scrape.value.has(edge))
    }
  }

  kept else panic("a cluster without scrapes has no answer")
}

// Each bucket's own count, from the running totals at the edges that are kept.
fn counts_at(kept: [Micros], totals: Totals) -> Counts {
  within = kept.map(edge => totals.get(edge) else panic("every scrape has the kept edges"))
  List.filled_by(kept.size, i => Count(within[i] - if i == 0 { 0 } else { within[i - 1] }))
}
