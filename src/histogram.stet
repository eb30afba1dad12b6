// Counts of requests by how long they took, and what those counts allow.

// These are the outer bounds of the first and last buckets. The first includes a time of 0, and
// the last reaches further than any edge or Duration can.
pub const before_zero = -1
pub const endless = 1 << 61

pub type Micros = Int where before_zero <= it <= endless

// Counts arrive as Ints, so no sum of them can overflow this.
pub type Count = i128 where it >= 0

// The times at which one bucket ends and the next begins.
pub type Edges = List<Micros> where are_edges(it)

fn are_edges(times: [Micros]) -> Bool {
  times.all(time => before_zero < time < endless)
    and every i in 1..times.size { times[i - 1] < times[i] }
}

// The times that are longer than `above`, and no longer than `up_to`.
pub data Span { above: Micros, up_to: Micros } where above < up_to

pub fn Span.width(self) -> Int { @up_to - @above }

pub spec fn Span.has(self, time: Int) -> Bool { @above < time <= @up_to }

pub fn Span.overlaps(self, other: Span) -> Bool {
  claim result == any time: Int { @has(time) and other.has(time) }

  spec last = min(@up_to, other.up_to)
  prove if @above < other.up_to and other.above < @up_to { @has(last) and other.has(last) }
  @above < other.up_to and other.above < @up_to
}

pub fn Span.holds(self, other: Span) -> Bool {
  claim result == every time: Int {
    if other.has(time) { @has(time) }
  }

  prove other.has(other.above + 1) and other.has(other.up_to)
  @above <= other.above and other.up_to <= @up_to
}

pub fn Span.stretched_over(self, others: [Span]) -> Span {
  claim result.holds(self) and others.all(other => result.holds(other))
  claim if others.is_empty() { result == self }

  var span = self
  for other in others {
    span = Span { above: min(span.above, other.above), up_to: max(span.up_to, other.up_to) }
  }

  span
}

// How many of the edges would cut the span in two.
pub fn Span.cuts(self, edges: Edges) -> Int { edges.count(edge => @above < edge < @up_to) }

pub data Bucket { span: Span, count: Count }

// Pairs each count with its span. The last count is of the requests that are past every edge.
// Returns none if there isn't one count for each span.
pub fn buckets_of(edges: Edges, counts: [Count]) -> List<Bucket>? {
  claim (result is not none) == (counts.size == edges.size + 1)
  claim if result is some(buckets) {
    buckets.size == counts.size and every i, bucket in buckets {
      bucket.count == counts[i]
        and bucket.span.above == (if i == 0 { before_zero } else { edges[i - 1] })
        and bucket.span.up_to == (if i == edges.size { endless } else { edges[i] })
    }
  }

  if counts.size != edges.size + 1 { return none }
  List.filled_by(counts.size, i => Bucket { span: span_at(edges, i), count: counts[i] })
}

fn span_at(edges: Edges, index: Size) -> Span {
  require index <= edges.size

  Span {
    above: if index == 0 { before_zero } else { edges[index - 1] },
    up_to: if index == edges.size { endless } else { edges[index] },
  }
}

// Claims use these three, whose sums can't overflow.
pub spec fn all_requests(buckets: [Bucket]) -> Int { buckets.sum(bucket => bucket.count) }

pub spec fn fewest_within(buckets: [Bucket], time: Int) -> Int {
  buckets.sum(bucket => if bucket.span.up_to <= time { bucket.count } else { 0 })
}

pub spec fn most_within(buckets: [Bucket], time: Int) -> Int {
  buckets.sum(bucket => if bucket.span.above < time { bucket.count } else { 0 })
}

pub fn total(buckets: [Bucket]) -> i128 {
  claim result == all_requests(buckets)

  buckets.sum(bucket => bucket.count)
}

// How many requests finished within `time`, if each was as slow as its bucket allows.
pub fn surely_within(buckets: [Bucket], time: Micros) -> i128 {
  claim result == fewest_within(buckets, time)

  buckets.sum(bucket => if bucket.span.up_to <= time { bucket.count } else { 0 })
}

// How many requests finished within `time`, if each was as fast as its bucket allows.
pub fn possibly_within(buckets: [Bucket], time: Micros) -> i128 {
  claim result == most_within(buckets, time)

  buckets.sum(bucket => if bucket.span.above < time { bucket.count } else { 0 })
}

// The span between the nearest edges on each side of `time` has this width, or 0 if it's an edge.
pub fn gap_around(edges: Edges, time: Micros) -> Int {
  edge_from(edges, time) - edge_until(edges, time)
}

// The last edge that's at or before `time`.
pub fn edge_until(edges: Edges, time: Micros) -> Micros {
  edges.last_where(edge => edge <= time) else before_zero
}

// The first edge that's at or after `time`.
pub fn edge_from(edges: Edges, time: Micros) -> Micros {
  edges.first_where(edge => edge >= time) else endless
}
