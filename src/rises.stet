// Counts one source's requests in a window, from the rises between its scrapes.
import ./api { Window }
import ./histogram { Count }

// A source that's running is taken to be scraped at least this often.
pub const lookback = 2m

pub data Scrape<T> { at: Moment, value: T }

// The requests in each bucket since the source last started.
pub type Counts = List<Count>

// Of a source's scrapes in order of time, returns the last in the two minutes up to the window's
// start, and all later ones up to its end.
pub fn used<T>(history: [Scrape<T>], window: Window) -> [Scrape<T>] {
  so_far = history[..history.partition_point(scrape => scrape.at <= window.end)]
  inside = so_far.partition_point(scrape => scrape.at <= window.start)
  has_baseline = inside > 0 and so_far[inside - 1].at > window.start - lookback
  so_far[if has_baseline { inside - 1 } else { inside }..]
}

pub data Rises { counts: Counts, has_restarted: Bool = false }

// Adds up the rises to each scrape after `start`. If the first is one of those, the source is new.
pub fn since(start: Moment, scrapes: [Scrape<Counts>], buckets: Size) -> Rises {
  require scrapes.all(scrape => scrape.value.size == buckets)

  zeros = List.filled(buckets, Count(0))
  var rises = Rises { counts: zeros }
  for i, scrape in scrapes {
    if scrape.at <= start { continue }
    previous = if i == 0 { zeros[..] } else { scrapes[i - 1].value[..] }
    has_restarted = any bucket in 0..buckets { scrape.value[bucket] < previous[bucket] }
    base = if has_restarted { zeros[..] } else { previous }
    for bucket in 0..buckets { rises.counts[bucket] += scrape.value[bucket] - base[bucket] }
    if has_restarted { rises.has_restarted = true }
  }

  rises
}
