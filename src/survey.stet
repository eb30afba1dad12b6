// Chooses groups that don't overlap, and asks for their histograms. No group is asked for twice.
import ./cover { Cover, Group, Histogram, Monitor, Part }
import ./histogram { Edges, Micros, edge_from, edge_until }
import ./monitors { Answer, Monitors }

// Once a group has answered, `group` is what it really counted and not what the catalog promised.
pub data Offer { group: Group, answer: Answer? = none }

// A position in a Survey's offers.
pub type OfferId = Size

pub type Survey {
  pub readonly offers: List<Offer>,
  // Every cluster that a catalog lists, with the offers that a catalog puts it in.
  by_cluster: Map<Text, List<OfferId>>,
  // The offer of each cluster's own histogram, on each monitor that lists it.
  own: Map<(Monitor, Text), OfferId>,
  pub readonly target: Micros,
}
  claim every offer in @offers {
    if offer.answer is some(:answered(part)) { identical(offer.group, part.group) }
  }

pub fn Survey.new(groups: [Group], target: Micros) -> Survey {
  claim every cluster: Text {
    result.lists(cluster) == groups.any(group => group.clusters.has(cluster))
  }

  // It knows the own histogram of every cluster that a monitor lists.
  claim every group in groups {
    every cluster in group.clusters { result.own.has((group.monitor, cluster)) }
  }

  claim every key, id in result.own {
    id < groups.size
      and groups[id].monitor == key.0
      and groups[id].is_own_histogram()
      and groups[id].clusters.has(key.1)
  }

  var by_cluster = Map<Text, List<OfferId>>(), own = Map<(Monitor, Text), OfferId>()
  for id, group in groups {
    for cluster in group.clusters {
      by_cluster.get_or_insert(cluster, []).push(id)
      if group.is_own_histogram() { _ = own.get_or_insert((group.monitor, cluster), id) }
    }
  }

  if not groups.all(group => group.clusters.all(cluster => own.has((group.monitor, cluster)))) {
    panic("a catalog lists its groups' clusters")
  }

  Survey { offers: groups.map(group => Offer { group }), by_cluster, own, target }
}

pub spec fn Survey.lists(self, cluster: Text) -> Bool { @by_cluster.has(cluster) }

pub spec fn Survey.has_received(self, part: Part) -> Bool {
  @offers.any(offer => offer.answer is some(:answered(sent)) and identical(sent, part))
}

// It has all the answers that `earlier` had.
pub spec fn Survey.follows(self, earlier: Survey) -> Bool {
  @target == earlier.target and every part: Part {
    if earlier.has_received(part) { @has_received(part) }
  }
}

// Every cluster that a catalog lists.
pub fn Survey.fleet(self) -> Set<Text> {
  claim every cluster: Text { result.has(cluster) == @lists(cluster) }

  Set.of(@by_cluster.keys())
}

// The offer of the cluster's own histogram, on a monitor that lists the cluster.
pub fn Survey.own_offer(self, monitor: Monitor, cluster: Text) -> OfferId {
  @own.get((monitor, cluster)) else panic("a catalog lists its groups' clusters")
}

// Covers as many of the clusters as it can, taking groups in order of priority and then of size.
pub fn Survey.cover(
  edit self,
  clusters: Set<Text>,
  priority: fn(Survey, Group) -> Int = no_priority,
) -> Cover {
  claim if (old self).has_heard_both() { @has_heard_both() }

  loop {
    plan = @pack(@offers_within(clusters), priority)
    if not @ask(plan) { return @cover_of(plan) }
  }
}

// Returns the histograms that `propose` picks in place of each part. It's asked again whenever
// answers come, so it can pick others for those that failed or left clusters out.
pub fn Survey.alternatives(
  edit self,
  parts: [Part],
  propose: fn(Survey, Histogram) -> List<OfferId>,
) -> List<List<Part>> {
  claim @follows(old self)
  claim if (old self).has_heard_both() { @has_heard_both() }
  claim result.size == parts.size
  claim every pieces in result {
    every piece in pieces { @has_received(piece) }
  }

  loop {
    plans = parts.map(part => propose(self, part))
    if not @ask(plans.flat_map(plan => plan)) { return plans.map(plan => @parts(plan)) }
  }
}

// The next level down from a group, from either monitor. It covers as much of it as it can.
pub fn Survey.subgroups(self, group: Group) -> List<OfferId> {
  within = @offers_within(group.clusters)
  @pack(within.filter(id => @offers[id].group.clusters.size < group.clusters.size))
}

// The offers that haven't failed, and that count nothing outside `clusters`.
pub fn Survey.offers_within(self, clusters: Set<Text>) -> List<OfferId> {
  @offers_listing(clusters).filter(id => clusters.has_all(@offers[id].group.clusters))
}

// The offers that haven't failed, and that count at least one of `clusters`.
pub fn Survey.offers_with_any(self, clusters: Set<Text>) -> List<OfferId> {
  @offers_listing(clusters).filter(id => {
    @offers[id].group.clusters.any(cluster => clusters.has(cluster))
  })
}

// The offers that haven't failed, of those that a catalog puts any of `clusters` in.
fn Survey.offers_listing(self, clusters: Set<Text>) -> List<OfferId> {
  var listing = Set<OfferId>()
  for cluster in clusters {
    listing.extend(@by_cluster.get(cluster) else panic("an answer has only listed clusters"))
  }

  listing.into_list().filter(id => @offers[id].answer is not some(:failed(_)))
}

// The histograms that have come, of those that count nothing outside `clusters`.
pub fn Survey.received(self, clusters: Set<Text>) -> List<Part> {
  @parts(@offers_within(clusters).filter(id => @offers[id].answer is not none))
}

// Covers as many of the clusters as it can without a call.
pub fn Survey.received_cover(self, clusters: Set<Text>) -> Cover {
  @pack_received(@offers_within(clusters))
}

fn Survey.pack_received(self, candidates: [OfferId]) -> Cover {
  claim every cluster in result.clusters {
    candidates.any(
      id => id < @offers.size
        and @offers[id].answer is some(:answered(_))
        and @offers[id].group.clusters.has(cluster)
    )
  }

  received = candidates.filter(id => @offers[id].answer is some(:answered(_)))
  @cover_of(@pack(received))
}

// Picks offers that don't overlap, in order of priority. After that larger groups come first, since
// they take fewer calls, and then those whose edges are closest around the target.
pub fn Survey.pack(
  self,
  candidates: [OfferId],
  priority: fn(Survey, Group) -> Int = no_priority,
) -> List<OfferId> {
  claim every id in result { candidates.has(id) }

  ranks = candidates.map(id => {
    group = @offers[id].group
    (-priority(self, group), -group.clusters.size, histogram.gap_around(group.edges, @target), id)
  })

  var plan = List<OfferId>(), taken = Set<Text>()
  for (_, _, _, id) in ranks.sorted() {
    clusters = @offers[id].group.clusters
    if clusters.any(cluster => taken.has(cluster)) { continue }
    taken.add_all(clusters)
    plan.push(id)
  }

  plan
}

// Leaves the choice to the groups' sizes and edges.
pub fn no_priority(_survey: Survey, _group: Group) -> Int { 0 }

// Asks for those that haven't been asked for yet, and returns whether there were any.
fn Survey.ask(edit self, plan: [OfferId]) -> Bool {
  claim @follows(old self)
  claim identical(@own, old @own) and @offers.size == (old @offers).size
  claim every id in plan { @offers[id].answer is not none }
  claim every key, id in @own {
    if (old self).has_heard(key.0, key.1, id) { @has_heard(key.0, key.1, id) }
  }

  unasked = @unasked(plan)
  if unasked.is_empty() { return false }

  :ok(answers) = Monitors.histograms(@groups(unasked)) else panic("nothing cancels a survey")
  for i, id in unasked {
    invariant every at, before in old @offers {
      if before.answer is not none { identical(@offers[at], before) }
    }

    invariant every at, before in old @offers {
      identical(@offers[at], before) or @offers[at].answer is not none
    }

    invariant every done in unasked[..i] { @offers[done].answer is not none }

    @receive(id, answers[i])
  }

  true
}

pub fn Survey.unasked(self, plan: [OfferId]) -> List<OfferId> {
  plan.filter(id => @offers[id].answer is none)
}

pub fn Survey.groups(self, plan: [OfferId]) -> List<Group> { plan.map(id => @offers[id].group) }

pub fn Survey.receive(edit self, id: OfferId, answer: Answer) {
  edit offer = @offers[id]
  if answer is :answered(part) { offer.group = part.group }
  offer.answer = answer
}

// The plan's offers all have to have answered, and mustn't overlap.
pub fn Survey.cover_of(self, plan: [OfferId]) -> Cover {
  Cover.of(@parts(plan)) else panic("a plan has no overlaps")
}

fn Survey.parts(self, plan: [OfferId]) -> List<Part> {
  claim every part in result { @has_received(part) }

  plan.map(id => {
    some(:answered(part)) = @offers[id].answer else panic("a finished plan has all its answers")
    part
  })
}

// ## Clusters that both monitors list

pub fn Survey.is_shared(self, cluster: Text) -> Bool {
  @own.has((:a, cluster)) and @own.has((:b, cluster))
}

pub fn Survey.has_shared_cluster(self) -> Bool { @own.any((key, _) => @is_shared(key.1)) }

// Its edges are at least as close to the target as the other's, on each side.
spec fn is_as_close(edges: Edges, other: Edges, target: Micros) -> Bool {
  every edge in other {
    edges.any(near => min(edge, target) <= near <= max(edge, target))
  }
}

spec fn Survey.is_close_for(self, group: Group, cluster: Text) -> Bool {
  @own.get((group.monitor, cluster)) is some(id)
    and id < @offers.size
    and is_as_close(group.edges, @offers[id].group.edges, @target)
}

// The monitor was asked for the cluster's own histogram, or has sent one that stands in for it.
spec fn Survey.has_heard(self, monitor: Monitor, cluster: Text, own: OfferId) -> Bool {
  own < @offers.size
    and (@offers[own].answer is not none or @offers.any(offer => {
      offer.answer is some(:answered(_))
        and offer.group.monitor == monitor
        and offer.group.clusters.has(cluster)
        and is_as_close(offer.group.edges, @offers[own].group.edges, @target)
    }))
}

pub spec fn Survey.has_heard_both(self) -> Bool {
  every key, id in @own {
    if @own.has((:a, key.1)) and @own.has((:b, key.1)) { @has_heard(key.0, key.1, id) }
  }
}

// Asks each monitor about every shared cluster, in a group if one can stand in for it.
pub fn Survey.ask_about_shared(edit self, counted: Set<Text>) {
  claim @has_heard_both()

  _ = @ask(Monitor.all.flat_map(monitor => @pack(@stand_ins(monitor, counted))))

  // A group may have failed, left a cluster out or answered with other edges.
  _ = @ask(@unheard(:a, counted) + @unheard(:b, counted))
}

// The own histograms of those shared clusters that the monitor's account lacks.
fn Survey.unheard(self, monitor: Monitor, counted: Set<Text>) -> List<OfferId> {
  claim every key, id in @own {
    if key.0 == monitor and @is_shared(key.1) { result.has(id) or @has_heard(monitor, key.1, id) }
  }

  heard = @account(monitor, counted).clusters
  @own.filter_map(((owner, cluster), id) => {
    if owner == monitor and @is_shared(cluster) and not heard.has(cluster) { id } else { none }
  })
}

// What the monitor has said of the shared clusters, in histograms that can be added together.
pub fn Survey.account(self, monitor: Monitor, counted: Set<Text>) -> Cover {
  claim every cluster in result.clusters {
    if @is_shared(cluster) and @own.get((monitor, cluster)) is some(id) {
      @has_heard(monitor, cluster, id)
    }
  }

  @pack_received(@stand_ins(monitor, counted))
}

// The monitor's offers that have shared clusters, and can stand in for all of those. One that has a
// cluster which wasn't counted can't be compared with the result.
fn Survey.stand_ins(self, monitor: Monitor, counted: Set<Text>) -> List<OfferId> {
  claim every id in result {
    id < @offers.size
      and @offers[id].group.monitor == monitor
      and every cluster in @offers[id].group.clusters {
        if @is_shared(cluster) { @is_close_for(@offers[id].group, cluster) }
      }
  }

  @offers_within(counted).filter(id => {
    group = @offers[id].group
    if group.monitor != monitor { return false }
    shared = group.clusters.filter(cluster => @is_shared(cluster))
    not shared.is_empty() and @can_stand_in(group, shared)
  })
}

// Whether its edges are as close to the target, on each side, as each of these clusters' own.
pub fn Survey.can_stand_in(self, group: Group, clusters: Set<Text>) -> Bool {
  claim if result {
    every cluster in clusters { @is_close_for(group, cluster) }
  }

  (before, after) = (edge_until(group.edges, @target), edge_from(group.edges, @target))
  clusters.all(cluster => {
    edges = @offers[@own_offer(group.monitor, cluster)].group.edges
    edge_until(edges, @target) <= before and after <= edge_from(edges, @target)
  })
}
