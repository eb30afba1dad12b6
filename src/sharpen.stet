// Narrows a percentile's range, by going down into smaller groups and across to the other monitor.
import ./cover { Cover, Group, Histogram, Monitor }
import ./histogram { Edges, Micros, Span, edge_from, edge_until }
import ./percentile
import ./readings { Readings }
import ./survey { OfferId, Survey }

// Whether to go on once the target is settled.
pub type Goal = narrowest | settled

// Adds a reading for each cover that it tries, until it has reached its goal or nothing that's left
// could narrow the range.
pub fn sharpen(edit survey: Survey, start: Cover, edit readings: Readings, goal: Goal) {
  claim survey.follows(old survey)

  descend(edit survey, start, edit readings, goal)

  // The best edges for the target may be on different levels, or in groups that no level had.
  for preference in [Preference.edge_before(survey.target), :edge_after(survey.target)] {
    if readings.range() is some(range)
        and percentile.verdict(range, survey.target) is :undecided
        and could_narrow(survey, range) {
      readings.add(survey.cover(start.clusters, (_, group) => preference.score(group)))
    }
  }
}

fn descend(edit survey: Survey, start: Cover, edit readings: Readings, goal: Goal) {
  claim survey.follows(old survey)

  // This keeps going down even when a level is no better, since the one below it may be.
  var level = start
  while readings.range() is some(range) and could_narrow(survey, range) {
    if goal is :settled and percentile.verdict(range, survey.target) is not :undecided { return }

    for preference in preferences(range, survey.target, has_lost_requests: readings.spread() > 0) {
      twins =
        survey.alternatives(level.parts, (known, part) => twin(known, part, range, preference))
      if twins.any(plan => not plan.is_empty()) { readings.add(level.replacing(twins)) }
    }

    if readings.range() != range { continue }  // The preferences have changed with it.

    pieces = survey.alternatives(level.parts, (known, part) => finer_level(known, part, range))
    next = level.replacing(pieces)
    if next.parts.size == level.parts.size { return }
    level = next
    readings.add(level)
  }
}

// A range's ends are always edges, so it can't shrink unless some group has one inside it.
fn could_narrow(survey: Survey, range: Span) -> Bool {
  survey.offers.any(offer => range.cuts(offer.group.edges) > 0)
}

// Whether these edges would say more about any of the part's requests that may be in the range.
fn would_clarify(edges: Edges, part: Histogram, range: Span) -> Bool {
  part.buckets.any(bucket => {
    bucket.count > 0 and bucket.span.overlaps(range) and bucket.span.cuts(edges) > 0
  })
}

// The part's subgroups, if a group at any depth below it would clarify it.
fn finer_level(survey: Survey, part: Histogram, range: Span) -> List<OfferId> {
  is_worthwhile = survey.offers_within(part.group.clusters).any(id => {
    group = survey.offers[id].group
    group.clusters.size < part.group.clusters.size and would_clarify(group.edges, part, range)
  })

  if is_worthwhile { survey.subgroups(part.group) } else { [] }
}

// ## Choosing between groups that overlap
// No choice goes by their counts, so that it can't favor the more flattering monitor.

type Preference =
  | edge_before(Micros)  // which can show that the percentile is within that time
  | edge_after(Micros)   // which can show that it isn't
  | most_edges_in(Span)
  | only(Monitor)  // which avoids the other's histograms, in case they've lost requests

fn preferences(range: Span, target: Micros, has_lost_requests: Bool) -> List<Preference> {
  var all: List<Preference> = [
    :most_edges_in(range),
    :edge_before(range.up_to - 1),
    :edge_after(range.above + 1),
  ]
  if percentile.verdict(range, target) is :undecided {
    all.extend([:edge_before(target), :edge_after(target)])
  }

  if has_lost_requests { all.extend([:only(:a), :only(:b)]) }
  all
}

fn Preference.score(self, group: Group) -> Int {
  match self {
    :edge_before(time) => edge_until(group.edges, time)
    :edge_after(time) => -edge_from(group.edges, time)
    :most_edges_in(span) => span.cuts(group.edges)
    :only(monitor) => Int(group.monitor == monitor)
  }
}

// The preferred group of just the part's clusters, unless that's no better than the part.
fn twin(survey: Survey, part: Histogram, range: Span, preference: Preference) -> List<OfferId> {
  better = survey.offers_within(part.group.clusters).filter(id => {
    group = survey.offers[id].group
    group.clusters.size == part.group.clusters.size
      and preference.score(group) > preference.score(part.group)
      and (preference is :only(_) or would_clarify(group.edges, part, range))
  })

  best = better.max_by(id => preference.score(survey.offers[id].group)) else return []
  [best]
}
