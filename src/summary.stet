// What can honestly be said about the whole fleet.
import ./cover { Cover }
import ./histogram { Micros, Span, possibly_within, surely_within, total }
import ./percentile { Percent, Verdict, is_enough }

pub data Question { percent: Percent, target: Micros }

// `has_every_catalog` is false if a monitor didn't say which clusters it watches.
pub data Roster { clusters: Set<Text>, has_every_catalog: Bool }

pub data Summary {
  // This is none if no requests were counted.
  range: Span?,
  for_counted: Verdict,
  for_fleet: Verdict,
  silent: List<Text>,
}

pub fn summarize(question: Question, roster: Roster, cover: Cover) -> Summary {
  claim result.range == percentile.range(cover.buckets(), question.percent)
  claim result.for_counted
    == if result.range is some(range) {
      percentile.verdict(range, question.target)
    } else {
      :undecided
    }

  claim every cluster: Text {
    result.silent.has(cluster) == (roster.clusters.has(cluster) and not cover.clusters.has(cluster))
  }

  // A silent cluster may have had any number of requests, of any speed.
  claim result.for_fleet
    == if roster.has_every_catalog and result.silent.is_empty() {
      result.for_counted
    } else {
      :undecided
    }

  // Nobody is told that the target was met when it may have been missed, or the other way around.
  claim if result.for_counted is :met {
    is_enough(
      surely_within(cover.buckets(), question.target),
      total(cover.buckets()),
      question.percent,
    )
  }

  claim if result.for_counted is :missed {
    not is_enough(
      possibly_within(cover.buckets(), question.target),
      total(cover.buckets()),
      question.percent,
    )
  }

  range = percentile.range(cover.buckets(), question.percent)
  for_counted = range.map(span => percentile.verdict(span, question.target)) else :undecided
  silent = roster.clusters.keys().filter(cluster => not cover.clusters.has(cluster)).sorted()
  is_whole = roster.has_every_catalog and silent.is_empty()
  Summary { range, for_counted, for_fleet: if is_whole { for_counted } else { :undecided }, silent }
}
