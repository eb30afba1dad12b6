// Asks the monitors for all the histograms that a report needs.
import ./counting
import ./cross_check
import ./dispute { Dispute }
import ./percentile { Percent }
import ./readings { Evidence, Readings }
import ./second_opinion { has_heard_both, has_shared_cluster, is_shared }
import ./sharpen
import ./slow_tail { Places, Ranking }
import ./survey { Survey }

pub data Findings { evidence: Evidence, ranking: Ranking, disputes: List<Dispute> }

// A monitor's time may run out at any step, so those that matter most to the verdict come first.
pub fn inquire(edit survey: Survey, percent: Percent, places: Places) -> Findings {
  // A cluster whose calls fail stays on the roster, so that it's named.
  claim every cluster: Text { survey.lists(cluster) == (old survey).lists(cluster) }

  // There are no findings until both monitors have been asked about every cluster that they share.
  claim has_heard_both(survey)
  claim every cluster: Text { is_shared(survey, cluster) == is_shared(old survey, cluster) }

  // Nor is the slow list begun until then, since it may use up a monitor's time.
  claim before slow_tail.rank(known, _, _) { has_heard_both(known) }

  // 1. Count every cluster.
  first = counting.first_cover(edit survey)
  unsharpened = Readings.new(first, percent, survey.target)

  // 2. Settle the target, and then get the second opinion. In the other order, a monitor that's
  // slow over its second opinion could take the verdict away. With no shared cluster there's no
  // second opinion to save time for, and step 4 settles the target.
  var early = copy unsharpened
  if has_shared_cluster(survey) {
    sharpen.sharpen(edit survey, first, edit early, :settled)
    second_opinion.hear_both(edit survey, first.clusters, edit early)
  }

  // 3. Fill the slow list.
  ranking = slow_tail.rank(edit survey, first, places)

  // 4. Narrow the range. Step 2 stopped as soon as it could, and had none of the slow list's
  // histograms, so this sharpens and compares again. It starts from fresh readings, since the ones
  // so far steer its search and win its ties, and those shouldn't depend on where step 2 stopped.
  // No histogram is asked for twice, so going over the same ground takes no time from a monitor.
  var readings = unsharpened
  readings.add(ranking.cover)
  sharpen.sharpen(edit survey, first, edit readings, :narrowest)
  second_opinion.compare(edit survey, first.clusters, edit readings)

  // That search may have gone another way, and run out of time before it settled the target. So
  // step 2's best reading is kept too. It's added last, so that it steers no call and wins no tie.
  readings.add(early.evidence().cover)

  // 5. Check the result against every histogram that came. This makes no calls.
  received = survey.received(first.clusters)
  cross_check.add_witnesses(received, edit readings)
  disputes = dispute.find_all(ranking, received, survey.target)
  Findings { evidence: readings.evidence(), ranking, disputes }
}
