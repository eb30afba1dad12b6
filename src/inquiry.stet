// Asks the monitors for all the histograms that a report needs.
import ./counting
import ./cover { Cover }
import ./cross_check
import ./dispute { Dispute }
import ./percentile { Percent }
import ./readings { Evidence, Readings }
import ./second_opinion { has_heard_both, has_shared_cluster, is_shared }
import ./sharpen
import ./slow_tail { Places, Ranking }
import ./survey { Survey }

pub data Findings { evidence: Evidence, ranking: Ranking, disputes: List<Dispute> }

pub fn inquire(edit survey: Survey, percent: Percent, places: Places) -> Findings {
  // A cluster whose calls fail stays on the roster, so that it's named.
  claim every cluster: Text { survey.lists(cluster) == (old survey).lists(cluster) }

  // There are no findings until both monitors have been asked about every cluster that they share.
  claim has_heard_both(survey)
  claim every cluster: Text { is_shared(survey, cluster) == is_shared(old survey, cluster) }

  // Nor is the slow list begun until then, since it may use up a monitor's time.
  claim before slow_tail.rank(known, _, _) { has_heard_both(known) }

  first = counting.first_cover(edit survey)
  early = reach_verdict(edit survey, first, percent)

  // Going over the same ground again takes no time from a monitor, since nothing is asked twice.
  var tried = Readings.new(first, percent, survey.target)
  ranking = slow_tail.rank(edit survey, first, places)
  tried.add(ranking.cover)
  sharpen.sharpen(edit survey, first, edit tried)
  second_opinion.compare(edit survey, first.clusters, edit tried)
  tried.add(early)

  received = survey.received(first.clusters)
  cross_check.add_witnesses(received, edit tried)
  disputes = dispute.find_all(ranking, received, survey.target)
  Findings { evidence: tried.evidence(), ranking, disputes }
}

// Makes the calls that a second opinion needs while there's still time, and returns the sharpest
// cover so far. The target is settled first, so that a monitor that's slow over its second opinion
// can't take the verdict away.
fn reach_verdict(edit survey: Survey, first: Cover, percent: Percent) -> Cover {
  claim has_heard_both(survey)

  if not has_shared_cluster(survey) { return first }

  var tried = Readings.new(first, percent, survey.target)
  sharpen.sharpen(edit survey, first, edit tried, :settled)
  second_opinion.hear_both(edit survey, first.clusters, edit tried)
  tried.evidence().cover
}
