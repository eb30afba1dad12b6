// Why the requests of two adjoining windows add up to those of the whole.
part of rises

pub spec fn is_scraped_every_minute(history: [Scrape<Counts>]) -> Bool {
  (every j, later in history {
    every i in 0..j { history[i].at < later.at }
  }) and every j in 1..history.size { history[j].at - history[j - 1].at <= 1m }
}

// Whenever the source began, stopped or restarted, no request is lost or counted twice at the seam.
pub proof fn adjoining_windows_add_up(
  history: [Scrape<Counts>],
  buckets: Size,
  bucket: Size,
  first: Window,
  second: Window,
  whole: Window,
) {
  require history.all(scrape => scrape.value.size == buckets) and bucket < buckets
  require is_scraped_every_minute(history)
  require whole.start == first.start <= first.end and second.start <= second.end == whole.end
  require first.end == second.start
  require whole.start >= Moment.epoch()  // The command refuses an earlier window.
  require since(first.start, used(history, first), buckets) returns _
  require since(second.start, used(history, second), buckets) returns _
  require since(whole.start, used(history, whole), buckets) returns _
  claim since(first.start, used(history, first), buckets).counts[bucket]
      + since(second.start, used(history, second), buckets).counts[bucket]
    == since(whole.start, used(history, whole), buckets).counts[bucket]

  spec seam = history.partition_point(scrape => scrape.at <= first.end)
  spec end = history.partition_point(scrape => scrape.at <= whole.end)
  prove splits_at(history, seam, first.end) and splits_at(history, end, whole.end)

  // Each window's count is what the whole history shows of it, and those add up.
  unused_scrapes_add_nothing(history, first, seam, bucket)  // the first window
  unused_scrapes_add_nothing(history, second, end, bucket)  // the second
  unused_scrapes_add_nothing(history, whole, end, bucket)   // both together
  rises_split(history, whole.start, second.start, seam, end, bucket)
}

// Just the scrapes before that position came by that time.
spec fn splits_at(history: [Scrape<Counts>], position: Int, time: Moment) -> Bool {
  0 <= position <= history.size
    and every i, scrape in history { (i < position) == (scrape.at <= time) }
}

proof fn unused_scrapes_add_nothing(
  history: [Scrape<Counts>],
  window: Window,
  end: Int,
  bucket: Int,
) {
  require is_scraped_every_minute(history) and Moment.epoch() <= window.start <= window.end
  require splits_at(history, end, window.end)
  claim risen(used(history, window), window.start, used(history, window).size, bucket)
    == risen(history, window.start, end, bucket)

  spec inside = history[..end].partition_point(scrape => scrape.at <= window.start)
  spec from = end - used(history, window).size
  if from == end {
    nothing_rises_early(history, window.start, end, bucket)
  } else {
    // The scrape before the first one in the window came at most a minute earlier, so it's used.
    prove if 0 < inside < end { history[inside].at - history[inside - 1].at <= 1m }
    prove from == 0 or from == inside - 1
    a_baseline_is_enough(history, window.start, from, end, end, bucket)
  }
}

proof fn nothing_rises_early(history: [Scrape<Counts>], start: Moment, end: Int, bucket: Int) {
  require 0 <= end <= history.size and every i in 0..end { history[i].at <= start }
  claim risen(history, start, end, bucket) == 0

  if end > 0 { nothing_rises_early(history, start, end - 1, bucket) }
}

proof fn a_baseline_is_enough(
  history: [Scrape<Counts>],
  start: Moment,
  from: Int,
  end: Int,
  to: Int,
  bucket: Int,
) {
  require 0 <= from <= end <= to <= history.size and from < to
  require from == 0 or every i in 0..=from { history[i].at <= start }
  claim risen(history[from..to], start, end - from, bucket) == risen(history, start, end, bucket)

  if end > from {
    a_baseline_is_enough(history, start, from, end - 1, to, bucket)
  }
}

proof fn rises_split(
  history: [Scrape<Counts>],
  start: Moment,
  middle: Moment,
  seam: Int,
  end: Int,
  bucket: Int,
) {
  require start <= middle and splits_at(history, seam, middle) and seam <= end <= history.size
  claim risen(history, start, end, bucket)
    == risen(history, start, seam, bucket) + risen(history, middle, end, bucket)

  if end > seam { rises_split(history, start, middle, seam, end - 1, bucket) }
}
