// A cluster is watched twice so that one broken monitor can't hide an incident. So both are heard,
// even if the answer looks settled.
import ./cover { Cover, Monitor, Part }
import ./cross_check
import ./histogram { Bucket, surely_within, total }
import ./percentile { Verdict }
import ./readings { Readings }
import ./slow_tail { slow_count }
import ./survey { Survey }

// Asks each monitor about the clusters that both list, and adds readings of `counted` from that.
pub fn hear_both(edit survey: Survey, counted: Set<Text>, edit readings: Readings) {
  claim survey.has_heard_both()

  survey.ask_about_shared(counted)
  compare(edit survey, counted, edit readings)
}

// Adds readings of `counted` from what each monitor has said of the shared clusters.
pub fn compare(edit survey: Survey, counted: Set<Text>, edit readings: Readings) {
  claim if (old survey).has_heard_both() { survey.has_heard_both() }

  accounts = Monitor.all.map(monitor => (monitor, survey.account(monitor, counted)))
  if accounts.all(((_, account)) => account.parts.is_empty()) { return }

  // This shows `could_matter` any requests that the readings so far have lost.
  fullest = cross_check.fullest(survey.received(counted))
  readings.add_witness(fullest)  // allow(slow-guard): finding a witness takes longer
  for (monitor, account) in accounts {
    if not account.parts.is_empty() {
      follow(edit survey, monitor, account, counted, edit readings)
    }
  }

  add_fuller(survey.received(counted), edit readings)
}

// Adds the fleet's reading as this monitor tells it. The monitors' groups differ, so their counts
// can only be compared once the other clusters are added.
fn follow(
  edit survey: Survey,
  monitor: Monitor,
  account: Cover,
  counted: Set<Text>,
  edit readings: Readings,
) {
  others = counted.difference(account.clusters)
  may_ask = could_matter(account, readings)
  rest = if may_ask { survey.cover(others) } else { survey.received_cover(others) }
  rough = Cover.of(account.parts + rest.parts) else panic("the rest is outside the account")
  readings.add(rough)

  if may_ask and verdict_of(rough.buckets(), readings) is :undecided {
    // Every cluster gets edges as good as its own, from this monitor if it has the cluster.
    sharp = survey.cover(counted, (known, group) => {
      if known.can_stand_in(group, group.clusters) { 1 + Int(group.monitor == monitor) } else { 0 }
    })

    readings.add(sharp)
  }
}

// Asking for the other clusters may mean splitting every group that has a shared one. That's spared
// if nothing has disagreed, and the target would be met even if all the requests that the account
// may have as slow had been taken for fast ones.
fn could_matter(account: Cover, readings: Readings) -> Bool {
  evidence = readings.evidence()
  requests = total(evidence.buckets())
  if requests == 0 or evidence.spread > 0 or not evidence.contradictions.is_empty() { return true }

  slow = slow_count(account.buckets(), readings.target).at_most
  surely_within(evidence.buckets(), readings.target) - slow
    < percentile.rank(requests, readings.percent)
}

// Lets the fuller histograms settle the target, whichever monitor each one is from.
fn add_fuller(received: [Part], edit readings: Readings) {
  readings.add(cross_check.fullest(received))

  // If any choice settles it, one of these does, so it isn't left to how ties were broken. Each
  // suits one verdict, but can't get it past a choice that contradicts it.
  if verdict_of(readings.evidence().buckets(), readings) is :undecided {
    readings.add(cross_check.slowest(received, readings.target))
    readings.add(cross_check.fastest(received, readings.target))
  }
}

fn verdict_of(buckets: [Bucket], readings: Readings) -> Verdict {
  range = percentile.range(buckets, readings.percent) else return :undecided
  percentile.verdict(range, readings.target)
}
