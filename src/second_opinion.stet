// A cluster is watched twice so that one broken monitor can't hide an incident. So both are heard,
// even if the answer looks settled.
import ./cover { Cover, Group, Monitor, Part }
import ./cross_check
import ./histogram { Bucket, Edges, Micros, edge_from, edge_until, surely_within, total }
import ./percentile { Verdict }
import ./readings { Readings }
import ./slow_tail { slow_count }
import ./survey { OfferId, Survey }

pub fn is_shared(survey: Survey, cluster: Text) -> Bool {
  survey.own.has((:a, cluster)) and survey.own.has((:b, cluster))
}

pub fn has_shared_cluster(survey: Survey) -> Bool {
  survey.own.any((key, _) => is_shared(survey, key.1))
}

// Asks each monitor about the clusters that both list, and adds readings of `counted` from that.
pub fn hear_both(edit survey: Survey, counted: Set<Text>, edit readings: Readings) {
  claim has_heard_both(survey)

  ask_about_shared(edit survey, counted)
  compare(edit survey, counted, edit readings)
}

// ## What it means to have heard a monitor, which only claims can see

// Its edges are at least as close to the target as the other's, on each side.
spec fn is_as_close(edges: Edges, other: Edges, target: Micros) -> Bool {
  every edge in other {
    edges.any(near => min(edge, target) <= near <= max(edge, target))
  }
}

spec fn is_close_for(survey: Survey, group: Group, cluster: Text) -> Bool {
  survey.own.get((group.monitor, cluster)) is some(id)
    and id < survey.offers.size
    and is_as_close(group.edges, survey.offers[id].group.edges, survey.target)
}

// The monitor was asked for the cluster's own histogram, or has sent one that stands in for it.
spec fn has_heard(survey: Survey, monitor: Monitor, cluster: Text, own: OfferId) -> Bool {
  own < survey.offers.size
    and (survey.offers[own].answer is not none or survey.offers.any(offer => {
      offer.answer is some(:answered(_))
        and offer.group.monitor == monitor
        and offer.group.clusters.has(cluster)
        and is_as_close(offer.group.edges, survey.offers[own].group.edges, survey.target)
    }))
}

pub spec fn has_heard_both(survey: Survey) -> Bool {
  every key, id in survey.own {
    if survey.own.has((:a, key.1)) and survey.own.has((:b, key.1)) {
      has_heard(survey, key.0, key.1, id)
    }
  }
}

// ## Asking

// Asks each monitor about every shared cluster, in a group if one can stand in for it.
fn ask_about_shared(edit survey: Survey, counted: Set<Text>) {
  claim has_heard_both(survey)

  _ = survey.ask(Monitor.all.flat_map(monitor => survey.pack(stand_ins(survey, monitor, counted))))

  // A group may have failed, left a cluster out or answered with other edges.
  _ = survey.ask(unheard(survey, :a, counted) + unheard(survey, :b, counted))
}

// The own histograms of those shared clusters that the monitor's account lacks.
fn unheard(survey: Survey, monitor: Monitor, counted: Set<Text>) -> List<OfferId> {
  claim every key, id in survey.own {
    if key.0 == monitor and is_shared(survey, key.1) {
      result.has(id) or has_heard(survey, monitor, key.1, id)
    }
  }

  heard = account_of(survey, monitor, counted).clusters
  survey.own.filter_map(((owner, cluster), id) => {
    if owner == monitor and is_shared(survey, cluster) and not heard.has(cluster) {
      id
    } else {
      none
    }
  })
}

// What the monitor has said of the shared clusters, in histograms that can be added together.
fn account_of(survey: Survey, monitor: Monitor, counted: Set<Text>) -> Cover {
  claim every cluster in result.clusters {
    if is_shared(survey, cluster) and survey.own.get((monitor, cluster)) is some(id) {
      has_heard(survey, monitor, cluster, id)
    }
  }

  survey.pack_received(stand_ins(survey, monitor, counted))
}

// The monitor's offers that have shared clusters, and can stand in for all of those. One that has a
// cluster which wasn't counted can't be compared with the result.
fn stand_ins(survey: Survey, monitor: Monitor, counted: Set<Text>) -> List<OfferId> {
  claim every id in result {
    id < survey.offers.size
      and survey.offers[id].group.monitor == monitor
      and every cluster in survey.offers[id].group.clusters {
        if is_shared(survey, cluster) { is_close_for(survey, survey.offers[id].group, cluster) }
      }
  }

  survey.offers_within(counted).filter(id => {
    group = survey.offers[id].group
    if group.monitor != monitor { return false }
    shared = group.clusters.filter(cluster => is_shared(survey, cluster))
    not shared.is_empty() and can_stand_in(survey, group, shared)
  })
}

// Whether its edges are as close to the target, on each side, as each of these clusters' own.
fn can_stand_in(survey: Survey, group: Group, clusters: Set<Text>) -> Bool {
  claim if result {
    every cluster in clusters { is_close_for(survey, group, cluster) }
  }

  (before, after) = (edge_until(group.edges, survey.target), edge_from(group.edges, survey.target))
  clusters.all(cluster => {
    edges = survey.offers[survey.own_offer(group.monitor, cluster)].group.edges
    edge_until(edges, survey.target) <= before and after <= edge_from(edges, survey.target)
  })
}

// ## Comparing

// Adds readings of `counted` from what each monitor has said of the shared clusters.
pub fn compare(edit survey: Survey, counted: Set<Text>, edit readings: Readings) {
  claim survey.follows(old survey)

  accounts = Monitor.all.map(monitor => (monitor, account_of(survey, monitor, counted)))
  if accounts.all(((_, account)) => account.parts.is_empty()) { return }

  // This shows `could_matter` any requests that the readings so far have lost.
  fullest = cross_check.fullest(survey.received(counted))
  readings.add_witness(fullest)  // allow(slow-guard): finding a witness takes longer
  for (monitor, account) in accounts {
    if not account.parts.is_empty() {
      follow(edit survey, monitor, account, counted, edit readings)
    }
  }

  add_fuller(survey.received(counted), edit readings)
}

// Adds the fleet's reading as this monitor tells it. The monitors' groups differ, so their counts
// can only be compared once the other clusters are added.
fn follow(
  edit survey: Survey,
  monitor: Monitor,
  account: Cover,
  counted: Set<Text>,
  edit readings: Readings,
) {
  others = counted.difference(account.clusters)
  may_ask = could_matter(account, readings)
  rest = if may_ask { survey.cover(others) } else { survey.received_cover(others) }
  rough = Cover.of(account.parts + rest.parts) else panic("the rest is outside the account")
  readings.add(rough)

  if may_ask and verdict_of(rough.buckets(), readings) is :undecided {
    // Every cluster gets edges as good as its own, from this monitor if it has the cluster.
    sharp = survey.cover(counted, (known, group) => {
      if can_stand_in(known, group, group.clusters) { 1 + Int(group.monitor == monitor) } else { 0 }
    })

    readings.add(sharp)
  }
}

// Asking for the other clusters may mean splitting every group that has a shared one. That's spared
// if nothing has disagreed, and the target would be met even if all the requests that the account
// may have as slow had been taken for fast ones.
fn could_matter(account: Cover, readings: Readings) -> Bool {
  evidence = readings.evidence()
  requests = total(evidence.buckets())
  if requests == 0 or evidence.spread > 0 or not evidence.contradictions.is_empty() { return true }

  slow = slow_count(account.buckets(), readings.target).at_most
  surely_within(evidence.buckets(), readings.target) - slow
    < percentile.rank(requests, readings.percent)
}

// Lets the fuller histograms settle the target, whichever monitor each one is from.
fn add_fuller(received: [Part], edit readings: Readings) {
  readings.add(cross_check.fullest(received))

  // If any choice settles it, one of these does, so it isn't left to how ties were broken. Each
  // suits one verdict, but can't get it past a choice that contradicts it.
  if verdict_of(readings.evidence().buckets(), readings) is :undecided {
    readings.add(cross_check.slowest(received, readings.target))
    readings.add(cross_check.fastest(received, readings.target))
  }
}

fn verdict_of(buckets: [Bucket], readings: Readings) -> Verdict {
  range = percentile.range(buckets, readings.percent) else return :undecided
  percentile.verdict(range, readings.target)
}
