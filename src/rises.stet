// Counts one source's requests in a window, from the rises between its scrapes.
part proofs/rises

import ./calls { Unusable, Window }
import ./doubt
import ./histogram { Count }

// A source that's running is taken to be scraped at least this often.
pub const lookback = 2m

pub data Scrape<T> { at: Moment, value: T }

// The requests in each bucket since the source last started.
pub type Counts = List<Count>

// Of a source's scrapes in order of time, returns the last in the two minutes up to the window's
// start, and all later ones up to its end.
pub fn used<T>(history: [Scrape<T>], window: Window) -> [Scrape<T>] {
  so_far = history[..history.partition_point(scrape => scrape.at <= window.end)]
  inside = so_far.partition_point(scrape => scrape.at <= window.start)
  has_baseline = inside > 0 and so_far[inside - 1].at > window.start - lookback
  so_far[if has_baseline { inside - 1 } else { inside }..]
}

// Whether any bucket's own count fell. That's only a restart if `may_count_from_zero` holds too.
// Otherwise the source has no count.
pub spec fn has_fallen_at(scrapes: [Scrape<Counts>], i: Int) -> Bool {
  0 < i < scrapes.size
    and any bucket, count in scrapes[i].value { count < count_at(scrapes, i - 1, bucket) }
}

pub spec fn count_at(scrapes: [Scrape<Counts>], i: Int, bucket: Int) -> Int {
  scrapes.get(i)?.value.get(bucket) else 0
}

// The running total at a bucket's edge, which is what Prometheus stores.
pub spec fn total_at(scrapes: [Scrape<Counts>], i: Int, bucket: Int) -> Int {
  if 0 <= i < scrapes.size and 0 <= bucket < scrapes[i].value.size {
    scrapes[i].value[..bucket + 1].sum()
  } else {
    0
  }
}

// Either the process surely restarted, or the scrape has too few requests to do much harm.
pub spec fn may_count_from_zero(scrapes: [Scrape<Counts>], i: Int) -> Bool {
  0 <= i < scrapes.size
    and (scrapes[i].value.sum() <= 1000 or any bucket in 0..scrapes[i].value.size {
      total_at(scrapes, i, bucket) < total_at(scrapes, i - 1, bucket)
    })
}

// The requests that the scrapes before position `end` show, of those that came after `start`.
pub spec fn risen(scrapes: [Scrape<Counts>], start: Moment, end: Int, bucket: Int) -> Int {
  if not (0 < end <= scrapes.size) { return 0 }
  i = end - 1
  before = if has_fallen_at(scrapes, i) { 0 } else { count_at(scrapes, i - 1, bucket) }
  risen(scrapes, start, i, bucket)
    + if scrapes[i].at > start { count_at(scrapes, i, bucket) - before } else { 0 }
}

pub data Rises { counts: Counts, has_restarted: Bool = false }

// Adds up the rises to each scrape after `start`. If the first is one of those, the source is new.
pub fn since(start: Moment, scrapes: [Scrape<Counts>], buckets: Size) -> Rises {
  require scrapes.all(scrape => scrape.value.size == buckets)

  // A scrape that was only caught halfway through an update can't bring in a whole lifetime.
  claim succeeds == every i, scrape in scrapes {
    if scrape.at > start and has_fallen_at(scrapes, i) { may_count_from_zero(scrapes, i) }
  }

  // Each count is exactly what the scrapes show, and so is never estimated.
  claim if succeeds {
    result.counts.size == buckets and every bucket, count in result.counts {
      count == risen(scrapes, start, scrapes.size, bucket) and count >= 0
    }
  }

  claim if succeeds {
    result.has_restarted
      == any i, scrape in scrapes { scrape.at > start and has_fallen_at(scrapes, i) }
  }

  zeros = List.filled(buckets, Count(0))
  var rises = Rises { counts: zeros }
  for i, scrape in scrapes {
    if scrape.at <= start { continue }
    previous = if i == 0 { zeros[..] } else { scrapes[i - 1].value[..] }
    has_fallen = any bucket in 0..buckets { scrape.value[bucket] < previous[bucket] }
    if has_fallen and not doubt.is_taken_for_restart(scrape.value, previous) {
      fail Unusable { reason: "a bucket's count fell but no total did, so it may not be a restart" }
    }

    base = if has_fallen { zeros[..] } else { previous }
    for bucket in 0..buckets { rises.counts[bucket] += scrape.value[bucket] - base[bucket] }
    if has_fallen { rises.has_restarted = true }
  }

  rises
}
