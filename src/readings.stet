// Several covers of the same clusters. They should all count the same requests, but a monitor may
// have lost some or timed them differently, and the result mustn't profit from that.
import ./cover { Cover }
import ./histogram {
  Bucket, Count, Micros, Span, all_requests, before_zero, endless, fewest_within, most_within,
  total,
}
import ./percentile { Percent, is_enough }

// The sharpest cover, and what the others have against it.
pub data Evidence {
  cover: Cover,
  // How many more requests another cover counted.
  unseen: Count = 0,
  // How far apart the most and the fewest requests are that any covers counted.
  spread: i128 = 0,
  // Other covers' ranges that have no time in common with this one's.
  contradictions: List<Span> = [],
}

// How many requests there are taken to be.
pub spec fn Evidence.requests(self) -> Int { @cover.requests() + @unseen }

pub fn Evidence.buckets(self) -> List<Bucket> {
  claim result.size > 0 and result[..result.size - 1] == @cover.buckets()
  claim result.last() is some(extra)
    and extra.count == @unseen
    and extra.span == Span { above: before_zero, up_to: endless }
  claim all_requests(result) == @requests()
  claim every time: Int {
    fewest_within(result, time) == fewest_done(@cover, @requests(), time)
      and most_within(result, time) == most_done(@cover, @requests(), time)
  }

  with_unseen(@cover, @unseen)
}

// Requests that a cover didn't see may have taken any time at all.
fn with_unseen(cover: Cover, unseen: Count) -> List<Bucket> {
  claim all_requests(result) == cover.requests() + unseen
  claim every time: Int {
    fewest_within(result, time) == fewest_done(cover, cover.requests() + unseen, time)
      and most_within(result, time) == most_done(cover, cover.requests() + unseen, time)
  }

  cover.buckets() + [Bucket { span: Span { above: before_zero, up_to: endless }, count: unseen }]
}

// ## What a cover says of the percentile, if there were really this many `requests`

pub spec fn fewest_done(cover: Cover, requests: Int, time: Int) -> Int {
  cover.parts.sum(part => fewest_within(part.buckets, time))
    + if time >= endless { requests - cover.requests() } else { 0 }
}

pub spec fn most_done(cover: Cover, requests: Int, time: Int) -> Int {
  cover.parts.sum(part => most_within(part.buckets, time))
    + if time > before_zero { requests - cover.requests() } else { 0 }
}

// The span is sure to hold the percentile, and wouldn't be if either end were moved in.
pub spec fn is_range_of(span: Span, cover: Cover, requests: Int, percent: Percent) -> Bool {
  opaque

  claim if result { requests > 0 }

  requests > 0
    and not is_enough(most_done(cover, requests, span.above), requests, percent)
    and is_enough(most_done(cover, requests, span.above + 1), requests, percent)
    and is_enough(fewest_done(cover, requests, span.up_to), requests, percent)
    and not is_enough(fewest_done(cover, requests, span.up_to - 1), requests, percent)
}

proof fn more_are_done_later(cover: Cover, requests: Int, time: Int, later: Int) {
  require cover.requests() <= requests, time <= later

  claim fewest_done(cover, requests, time) <= fewest_done(cover, requests, later)
  claim most_done(cover, requests, time) <= most_done(cover, requests, later)
}

// A cover's range ends by a time exactly if enough must have finished then, and starts before it
// exactly if enough may have.
pub proof fn range_splits_time(
  span: Span,
  cover: Cover,
  requests: Int,
  percent: Percent,
  time: Int,
) {
  require cover.requests() <= requests, is_range_of(span, cover, requests, percent)

  claim (span.up_to <= time) == is_enough(fewest_done(cover, requests, time), requests, percent)
  claim (span.above < time) == is_enough(most_done(cover, requests, time), requests, percent)

  if span.up_to <= time {
    more_are_done_later(cover, requests, span.up_to, time)
  } else {
    more_are_done_later(cover, requests, time, span.up_to - 1)
  }

  if span.above < time {
    more_are_done_later(cover, requests, span.above + 1, time)
  } else {
    more_are_done_later(cover, requests, time, span.above)
  }
}

proof fn range_is_unique(one: Span, other: Span, cover: Cover, requests: Int, percent: Percent) {
  about is_range_of(one, cover, requests, percent), is_range_of(other, cover, requests, percent)

  require cover.requests() <= requests
  require is_range_of(one, cover, requests, percent), is_range_of(other, cover, requests, percent)

  claim one == other

  range_splits_time(one, cover, requests, percent, other.above)
  range_splits_time(one, cover, requests, percent, other.above + 1)
  range_splits_time(one, cover, requests, percent, other.up_to - 1)
  range_splits_time(one, cover, requests, percent, other.up_to)
}

// ## Gathering readings

// `range` allows for the requests that the cover didn't see.
data Reading { cover: Cover, requests: i128, range: Span? }

spec fn Reading.allows_for(self, most_requests: Int, percent: Percent) -> Bool {
  @requests == @cover.requests() and @requests <= most_requests and match @range {
    none => most_requests == 0
    some(span) => is_range_of(span, @cover, most_requests, percent)
  }
}

fn read_cover(cover: Cover, most_requests: i128, percent: Percent) -> Reading {
  proved require cover.requests() <= most_requests
  claim identical(result.cover, cover) and result.allows_for(most_requests, percent)

  requests = total(cover.buckets())
  range = percentile.range(with_unseen(cover, most_requests - requests), percent)
  Reading { cover, requests, range }
}

// Works their ranges out again, for when a cover with more requests has come.
fn reread(readings: [Reading], most_requests: i128, percent: Percent) -> List<Reading> {
  proved require readings.all(reading => reading.cover.requests() <= most_requests)
  claim result.size == readings.size and every i, reading in result {
    identical(reading.cover, readings[i].cover) and reading.allows_for(most_requests, percent)
  }

  readings.map(reading => read_cover(reading.cover, most_requests, percent))
}

pub type Readings {
  pub readonly percent: Percent,
  pub readonly target: Micros,
  most_requests: i128,
  all: List<Reading>,
  pub readonly witnesses: List<Cover> = [],
}
  claim @all.size > 0 and every reading in @all { reading.cover.clusters == @all[0].cover.clusters }
  claim every reading in @all { reading.allows_for(@most_requests, @percent) }
  claim every witness in @witnesses { witness.requests() <= @most_requests }
  claim @all.any(reading => reading.cover.requests() == @most_requests)
    or @witnesses.any(witness => witness.requests() == @most_requests)

// The covers that the result may come from.
pub spec fn Readings.candidates(self) -> [Cover] { @all.map(reading => reading.cover) }

pub spec fn Readings.covers(self) -> [Cover] { @candidates() + @witnesses }

pub fn Readings.new(first: Cover, percent: Percent, target: Micros) -> Readings {
  claim identical(result.candidates(), [first]) and result.witnesses.is_empty()
  claim result.percent == percent and result.target == target

  most_requests = total(first.buckets())
  Readings { percent, target, most_requests, all: [read_cover(first, most_requests, percent)] }
}

// A cover of other clusters than the first one's can't be compared with it, and is passed over.
pub fn Readings.add(edit self, cover: Cover) {
  claim if cover.clusters == (old self).candidates()[0].clusters {
    identical(@candidates(), (old self).candidates() + [cover])
  } else {
    identical(self, old self)
  }

  claim identical(@witnesses, old @witnesses)

  if @all[0].cover.clusters != cover.clusters { return }

  requests = total(cover.buckets())
  if requests > @most_requests {
    @all = reread(@all, requests, @percent)
    @most_requests = requests
  }

  @all.push(read_cover(cover, @most_requests, @percent))
}

// A witness can count against the result, but never be it. So it may lack some of the clusters.
pub fn Readings.add_witness(edit self, cover: Cover) {
  require @all[0].cover.clusters.has_all(cover.clusters)
  claim identical(@witnesses, old @witnesses + [cover])
  claim identical(@candidates(), (old self).candidates())

  requests = total(cover.buckets())
  if requests > @most_requests {
    @all = reread(@all, requests, @percent)
    @most_requests = requests
  }

  @witnesses.push(cover)
}

// One that settles the target if any does, and then the narrowest, and then the earliest.
fn Readings.sharpest(self) -> read Reading {
  claim @all.any(reading => identical(reading, result))

  @all.min_by(reading => reading.range.map(range => vagueness(range, @target)) else (true, 0))
    else panic("there's always the first")
}

pub fn vagueness(range: Span, target: Micros) -> (Bool, Int) {
  (percentile.verdict(range, target) is :undecided, range.width())
}

// The sharpest reading's range, or none if no reading has a request.
pub fn Readings.range(self) -> Span? { @sharpest().range }

// That range, once it takes in those that contradict it.
pub fn Readings.stretched_range(self) -> Span? {
  @range().map(own => own.stretched_over(@evidence().contradictions))
}

pub fn Readings.spread(self) -> i128 {
  claim @all.all(reading => @most_requests - reading.requests <= result)
  claim @all.any(reading => @most_requests - reading.requests == result)

  @most_requests
    - (@all.map(reading => reading.requests).min() else panic("there's always the first"))
}

pub fn Readings.evidence(self) -> Evidence {
  // No cluster is lost, whichever cover is chosen.
  claim @candidates().any(cover => identical(cover, result.cover))
  claim result.cover.clusters == @candidates()[0].clusters

  // It allows for as many requests as the fullest cover has, and no more.
  claim @covers().all(cover => cover.requests() <= result.requests())
  claim @covers().any(cover => cover.requests() == result.requests())

  claim @candidates().all(cover => result.requests() - cover.requests() <= result.spread)
  claim @candidates().any(cover => result.requests() - cover.requests() == result.spread)

  // The contradictions are just those ranges of the covers that don't meet the chosen one's.
  claim every own: Span {
    if is_range_of(own, result.cover, result.requests(), @percent) {
      every other: Span {
        result.contradictions.has(other)
          == (not own.overlaps(other)
            and @covers().any(cover => is_range_of(other, cover, result.requests(), @percent)))
      }
    }
  }

  // Every cover has a range to compare, unless none has a request.
  claim if result.requests() > 0 {
    every cover in @covers() {
      any span: Span { is_range_of(span, cover, result.requests(), @percent) }
    }
  }

  Reading { cover, requests, range } = @sharpest()
  contradictions = @ranges().filter(other => range is some(own) and not own.overlaps(other))
  Evidence { cover, unseen: @most_requests - requests, spread: @spread(), contradictions }
}

// The range of every cover, including the witnesses.
fn Readings.ranges(self) -> List<Span> {
  claim every span in result {
    @covers().any(cover => is_range_of(span, cover, @most_requests, @percent))
  }

  claim if @most_requests > 0 {
    every cover in @covers() {
      result.any(span => is_range_of(span, cover, @most_requests, @percent))
    }
  }

  readings = @all + @witnesses.map(witness => read_cover(witness, @most_requests, @percent))
  prove every i, reading in readings {
    identical(reading.cover, @covers()[i]) and reading.allows_for(@most_requests, @percent)
  }

  readings.filter_map(reading => reading.range)
}
