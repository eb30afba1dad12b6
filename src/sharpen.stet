// Narrows a percentile's range, by going down into smaller groups and across to the other monitor.
import ./cover { Cover, Histogram }
import ./histogram { Edges, Micros, Span, edge_from, edge_until }
import ./percentile { Percent }
import ./survey { OfferId, Survey }

type Search { percent: Percent, target: Micros, best: Cover, range: Span }

// Returns a cover of the same clusters. It settles the target if any that was tried does, and
// otherwise has the narrowest range of them.
pub fn sharpest_cover(edit survey: Survey, start: Cover, percent: Percent) -> Cover {
  claim result.clusters == start.clusters

  range = percentile.range(start.buckets(), percent) else return start
  var search = Search { percent, target: survey.target, best: start, range }

  // This keeps going down even when a level is no better, since the one below it may be.
  var level = start
  while could_narrow(survey, search.range) {
    before = search.range
    for preference in search.preferences() {
      twins =
        survey.alternatives(level.parts, (known, part) => twin(known, part, before, preference))
      if twins.any(plan => not plan.is_empty()) { search.consider(level.replacing(twins)) }
    }

    if search.range != before { continue }  // The preferences have changed with it.

    pieces = survey.alternatives(level.parts, (known, part) => finer_level(known, part, before))
    next = level.replacing(pieces)
    if next.parts.size == level.parts.size { break }
    level = next
    search.consider(level)
  }

  search.best
}

fn Search.consider(edit self, cover: Cover) {
  range = percentile.range(cover.buckets(), @percent) else return
  if vagueness(range, @target) < vagueness(@range, @target) {
    @best = cover
    @range = range
  }
}

fn vagueness(range: Span, target: Micros) -> (Bool, Int) {
  (percentile.verdict(range, target) is :undecided, range.width())
}

// A range's ends are always edges, so it can't shrink unless some group has one inside it.
fn could_narrow(survey: Survey, range: Span) -> Bool {
  survey.offers.any(offer => range.cuts(offer.group.edges) > 0)
}

// Whether these edges would say more about any of the part's requests that may be in the range.
fn would_clarify(edges: Edges, part: Histogram, range: Span) -> Bool {
  part.buckets.any(bucket => {
    bucket.count > 0 and bucket.span.overlaps(range) and bucket.span.cuts(edges) > 0
  })
}

// The part's subgroups, if a group at any depth below it would clarify it.
fn finer_level(survey: Survey, part: Histogram, range: Span) -> List<OfferId> {
  is_worthwhile = survey.offers_within(part.group.clusters).any(id => {
    group = survey.offers[id].group
    group.clusters.size < part.group.clusters.size and would_clarify(group.edges, part, range)
  })

  if is_worthwhile { survey.subgroups(part.group) } else { [] }
}

// ## Choosing between groups of the same clusters
// The choice goes by edges and never by counts, so that it can't favor the more flattering monitor.

// An edge just before a time can show that the percentile is within it, and one just after that it
// isn't.
type Preference = edge_before(Micros) | edge_after(Micros) | most_edges_in(Span)

fn Search.preferences(self) -> List<Preference> {
  for_range: List<Preference> = [
    :most_edges_in(@range),
    :edge_before(@range.up_to - 1),
    :edge_after(@range.above + 1),
  ]
  if percentile.verdict(@range, @target) is not :undecided { return for_range }
  for_range + [:edge_before(@target), :edge_after(@target)]
}

fn Preference.score(self, edges: Edges) -> Int {
  match self {
    :edge_before(time) => edge_until(edges, time)
    :edge_after(time) => -edge_from(edges, time)
    :most_edges_in(span) => span.cuts(edges)
  }
}

// The preferred group of just the part's clusters, unless that's no better than the part.
fn twin(survey: Survey, part: Histogram, range: Span, preference: Preference) -> List<OfferId> {
  better = survey.offers_within(part.group.clusters).filter(id => {
    group = survey.offers[id].group
    group.clusters.size == part.group.clusters.size
      and preference.score(group.edges) > preference.score(part.group.edges)
      and would_clarify(group.edges, part, range)
  })

  if better.max_by(id => preference.score(survey.offers[id].group.edges)) is some(id) {
    [id]
  } else {
    []
  }
}
