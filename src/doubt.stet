// The three rules for doubtful scrapes. A scrape holds all the requests since its process started,
// so counting one from zero by mistake brings old requests into the window.
import ./histogram { Count }

// This many requests are counted even if they may be old. It's the limit for an unsure restart, for
// a source that may not be new, and for new sources' first scrapes together.
const benefit_of_doubt = 1000

// A scrape's size is its number of requests, which is its total for +Inf.
pub fn scrape_size(counts: [Count]) -> Count { counts.sum() }

// ## 1. An unsure restart

// Whether a scrape in which a bucket's own count fell may be counted from zero. Unless a running
// total fell too, it may only have been caught halfway through an update.
pub fn is_taken_for_restart(counts: [Count], previous: [Count]) -> Bool {
  require counts.size == previous.size

  scrape_size(counts) <= benefit_of_doubt or has_lower_total(counts, previous)
}

// Whether the running total at any edge is lower than it was.
fn has_lower_total(counts: [Count], previous: [Count]) -> Bool {
  require counts.size == previous.size
  claim result
    == any bucket in 0..counts.size { counts[..bucket + 1].sum() < previous[..bucket + 1].sum() }

  var rise: i128 = 0
  for bucket in 0..counts.size {
    // It's how far the running total at the last edge has risen.
    invariant rise == counts[..bucket].sum() - previous[..bucket].sum()

    rise += counts[bucket] - previous[bucket]
    if rise < 0 { return true }
  }

  false
}

// ## 2. A source that may not be new

// Whether a source that begins inside the window with a scrape of this size only counts if it's
// missing from the hour before. A smaller one is taken for new, as suits a rare series that's back.
pub fn is_large_newcomer(first_size: Count) -> Bool { first_size > benefit_of_doubt }

// ## 3. New sources' first scrapes

// Whether they hold too many of a cluster's requests for it to have an answer. They're old requests
// if the sources only look new, as when a process's labels change.
pub fn has_too_many_new(first_sizes: Count, all_requests: Count) -> Bool {
  first_sizes > max(benefit_of_doubt, all_requests - first_sizes)
}
