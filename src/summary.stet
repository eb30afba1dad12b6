// What can honestly be said about the whole fleet.
import ./cover { Cover }
import ./histogram { Micros, Span, all_requests, fewest_within, most_within }
import ./percentile { Percent, Verdict, is_enough }
import ./readings { Evidence, Readings, fewest_done, is_range_of, most_done, range_splits_time }

pub data Question { percent: Percent, target: Micros }

// `has_every_catalog` is false if a monitor didn't say which clusters it watches.
pub data Roster { clusters: Set<Text>, has_every_catalog: Bool }

pub data Summary {
  // This is none if no requests were counted.
  range: Span?,
  for_counted: Verdict,
  for_fleet: Verdict,
  silent: List<Text>,
}

pub fn summarize(question: Question, roster: Roster, evidence: Evidence) -> Summary {
  // The range is the evidence's own, stretched only to take in those that contradict it.
  claim match percentile.range(evidence.buckets(), question.percent) {
    none => result.range is none
    some(own) => result.range is some(range)
      and range.holds(own)
      and evidence.contradictions.all(other => range.holds(other))
      and (range == own or not evidence.contradictions.is_empty())
  }

  claim result.for_counted
    == if result.range is some(range) {
      percentile.verdict(range, question.target)
    } else {
      :undecided
    }

  claim every cluster: Text {
    result.silent.has(cluster)
      == (roster.clusters.has(cluster) and not evidence.cover.clusters.has(cluster))
  }

  // A silent cluster may have had any number of requests, of any speed.
  claim result.for_fleet
    == if roster.has_every_catalog and result.silent.is_empty() {
      result.for_counted
    } else {
      :undecided
    }

  // Nobody is told that the target was met when it may have been missed, or the other way around.
  claim if result.for_counted is :met {
    is_enough(
      fewest_within(evidence.buckets(), question.target),
      all_requests(evidence.buckets()),
      question.percent,
    )
  }

  claim if result.for_counted is :missed {
    not is_enough(
      most_within(evidence.buckets(), question.target),
      all_requests(evidence.buckets()),
      question.percent,
    )
  }

  // Nor are they told either one when a reading that contradicts this one allows the other.
  claim every other in evidence.contradictions {
    (if result.for_counted is :met { other.up_to <= question.target })
      and (if result.for_counted is :missed { other.above >= question.target })
  }

  range = percentile.range(evidence.buckets(), question.percent)
    .map(own => own.stretched_over(evidence.contradictions))
  for_counted = range.map(span => percentile.verdict(span, question.target)) else :undecided
  silent =
    roster.clusters.keys().filter(cluster => not evidence.cover.clusters.has(cluster)).sorted()
  is_whole = roster.has_every_catalog and silent.is_empty()
  Summary { range, for_counted, for_fleet: if is_whole { for_counted } else { :undecided }, silent }
}

// Whether the verdict could be true, for all that this cover says.
spec fn allows(cover: Cover, requests: Int, question: Question, verdict: Verdict) -> Bool {
  Question { percent, target } = question
  match verdict {
    :met => is_enough(most_done(cover, requests, target), requests, percent)
    :missed => not is_enough(fewest_done(cover, requests, target), requests, percent)
    :undecided => true
  }
}

// Nobody is told that the target was met while any cover shows too many slow requests for that, or
// that it was missed while any shows enough fast ones.
pub proof fn no_cover_refutes_the_verdict(
  readings: Readings,
  evidence: Evidence,
  roster: Roster,
  summary: Summary,
) {
  spec question = Question { percent: readings.percent, target: readings.target }

  require readings.evidence() returns _ and identical(readings.evidence(), evidence)
  require summarize(question, roster, evidence) returns _
    and summarize(question, roster, evidence) == summary

  spec requests = evidence.requests()
  claim every cover in readings.covers() { allows(cover, requests, question, summary.for_counted) }

  if percentile.range(evidence.buckets(), question.percent) is some(own) {
    prove is_range_of(own, evidence.cover, requests, question.percent)
    prove every cover in readings.covers() {
      every span: Span {
        if is_range_of(span, cover, requests, question.percent) {
          allows(cover, requests, question, summary.for_counted)
        }
      }
    } by {
      prove own.overlaps(span) or evidence.contradictions.has(span)
      range_splits_time(span, cover, requests, question.percent, question.target)
    }
  }
}
