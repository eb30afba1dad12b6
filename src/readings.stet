// Several covers of the same clusters. They should all count the same requests, but a monitor may
// have lost some or timed them differently, and the result mustn't profit from that.
import ./cover { Cover }
import ./histogram { Bucket, Count, Micros, Span, before_zero, endless, total }
import ./percentile { Percent }

// The sharpest cover, and what the others have against it.
pub data Evidence {
  cover: Cover,
  // How many more requests another cover counted.
  unseen: Count = 0,
  // How far apart the most and the fewest requests are that any covers counted.
  spread: i128 = 0,
  // Other covers' ranges that have no time in common with this one's.
  contradictions: List<Span> = [],
}

pub fn Evidence.buckets(self) -> List<Bucket> {
  claim result.size > 0 and result[..result.size - 1] == @cover.buckets()
  claim result.last() is some(extra)
    and extra.count == @unseen
    and extra.span == Span { above: before_zero, up_to: endless }

  with_unseen(@cover, @unseen)
}

// Requests that a cover didn't see may have taken any time at all.
fn with_unseen(cover: Cover, unseen: Count) -> List<Bucket> {
  cover.buckets() + [Bucket { span: Span { above: before_zero, up_to: endless }, count: unseen }]
}

// `range` allows for the requests that the cover didn't see.
data Reading { cover: Cover, requests: i128, range: Span? }

pub type Readings {
  percent: Percent,
  target: Micros,
  most_requests: i128,
  all: List<Reading>,
  witnesses: List<Cover> = [],
}

pub fn Readings.new(first: Cover, percent: Percent, target: Micros) -> Readings {
  var readings = Readings { percent, target, most_requests: 0, all: [] }
  readings.add(first)
  readings
}

// A cover of other clusters than the first one's can't be compared with it, and is passed over.
pub fn Readings.add(edit self, cover: Cover) {
  if @all.first() is some(first) and first.cover.clusters != cover.clusters { return }

  requests = total(cover.buckets())
  @allow_for(requests)
  @all.push(@reading(cover, requests))
}

// A witness can count against the result, but never be it. So it may lack some of the clusters, and
// may have been chosen by its counts.
pub fn Readings.add_witness(edit self, cover: Cover) {
  require @all[0].cover.clusters.has_all(cover.clusters)

  @allow_for(total(cover.buckets()))
  @witnesses.push(cover)
}

fn Readings.allow_for(edit self, requests: i128) {
  if requests <= @most_requests { return }
  @most_requests = requests
  @all = @all.map(earlier => @reading(earlier.cover, earlier.requests))
}

fn Readings.reading(self, cover: Cover, requests: i128) -> Reading {
  range = percentile.range(with_unseen(cover, @most_requests - requests), @percent)
  Reading { cover, requests, range }
}

// One that settles the target if any does, and then the narrowest, and then the earliest.
fn Readings.sharpest(self) -> read Reading {
  @all.min_by(reading => reading.range.map(range => vagueness(range, @target)) else (true, 0))
    else panic("there's always the first")
}

pub fn vagueness(range: Span, target: Micros) -> (Bool, Int) {
  (percentile.verdict(range, target) is :undecided, range.width())
}

// The sharpest reading's range, or none if no reading has a request.
pub fn Readings.range(self) -> Span? { @sharpest().range }

pub fn Readings.spread(self) -> i128 {
  @most_requests
    - (@all.map(reading => reading.requests).min() else panic("there's always the first"))
}

pub fn Readings.evidence(self) -> Evidence {
  Reading { cover, requests, range } = @sharpest()
  witnessed = @witnesses.map(witness => @reading(witness, total(witness.buckets())))
  contradictions = (@all + witnessed)
    .filter_map(other => other.range)
    .filter(other => range is some(own) and not own.overlaps(other))
  Evidence { cover, unseen: @most_requests - requests, spread: @spread(), contradictions }
}
