// The range that a percentile has to lie in, and what that says about a target.
import ./histogram {
  Bucket, Micros, Span, all_requests, before_zero, endless, fewest_within, most_within,
  possibly_within, surely_within, total,
}

pub type Percent = Decimal(3) where 0 < it <= 100

// The percentile is the shortest time within which at least this many requests finished.
pub fn rank(requests: i128, percent: Percent) -> i128 {
  require requests > 0
  claim 100_000 * (result - 1) < requests * percent.units <= 100_000 * result
  claim 1 <= result <= requests

  (requests * percent.units + 99_999) / 100_000
}

pub spec fn is_enough(finished: Int, requests: Int, percent: Percent) -> Bool {
  100_000 * finished >= requests * percent.units
}

// Returns the narrowest span that's sure to hold the percentile, or none if there are no requests.
// The buckets may be in any order, and may come from histograms with different edges.
pub fn range(buckets: [Bucket], percent: Percent) -> Span? {
  claim (result is none) == (all_requests(buckets) == 0)

  // Too few can have finished by its start, and enough must have by its end.
  claim if result is some(span) {
    not is_enough(most_within(buckets, span.above), all_requests(buckets), percent)
      and is_enough(fewest_within(buckets, span.up_to), all_requests(buckets), percent)
  }

  // Neither would be so if that end were moved in by a microsecond.
  claim if result is some(span) {
    is_enough(most_within(buckets, span.above + 1), all_requests(buckets), percent)
      and not is_enough(fewest_within(buckets, span.up_to - 1), all_requests(buckets), percent)
  }

  requests = total(buckets)
  if requests == 0 { return none }
  needed = rank(requests, percent)

  var above: Micros = before_zero, earliest: Micros = endless
  while earliest - above > 1 {
    middle = above + (earliest - above) / 2
    if possibly_within(buckets, middle) >= needed { earliest = middle } else { above = middle }
  }

  var too_soon = above, up_to: Micros = endless
  while up_to - too_soon > 1 {
    middle = too_soon + (up_to - too_soon) / 2
    if surely_within(buckets, middle) >= needed { up_to = middle } else { too_soon = middle }
  }

  Span { above, up_to }
}

pub type Verdict = met | missed | undecided

// A percentile that's exactly the target meets it.
pub fn verdict(span: Span, target: Micros) -> Verdict {
  claim (result is :met) == every time in span.above + 1..=span.up_to { time <= target }
  claim (result is :missed) == every time in span.above + 1..=span.up_to { time > target }

  if span.up_to <= target { :met } else if span.above >= target { :missed } else { :undecided }
}

// Says that `times` could be the real response times of the requests that a bucket counts.
spec fn is_counted_by(times: [Int], bucket: Bucket) -> Bool {
  times.size == bucket.count
    and every time in times { bucket.span.above < time <= bucket.span.up_to }
}

spec fn finished_within(times: [[Int]], limit: Int) -> Int {
  times.sum(in_bucket => in_bucket.count(time => time <= limit))
}

// Whatever the real response times were, the counts that they give are within the bounds.
pub proof fn bounds_hold_for_real_requests(buckets: [Bucket], times: [[Int]], limit: Micros) {
  require times.size == buckets.size, every i, bucket in buckets { is_counted_by(times[i], bucket) }

  claim all_requests(buckets) == times.sum(in_bucket => in_bucket.size)
  claim fewest_within(buckets, limit) <= finished_within(times, limit)
  claim finished_within(times, limit) <= most_within(buckets, limit)
}

// Whatever the real response times were, their percentile is in the range.
pub proof fn range_holds_for_real_requests(buckets: [Bucket], times: [[Int]], percent: Percent) {
  require times.size == buckets.size, every i, bucket in buckets { is_counted_by(times[i], bucket) }

  spec requests = times.sum(in_bucket => in_bucket.size)
  claim if range(buckets, percent) is some(span) {
    not is_enough(finished_within(times, span.above), requests, percent)
      and is_enough(finished_within(times, span.up_to), requests, percent)
  }

  if range(buckets, percent) is some(span) {
    bounds_hold_for_real_requests(buckets, times, span.above)
    bounds_hold_for_real_requests(buckets, times, span.up_to)
  }
}
