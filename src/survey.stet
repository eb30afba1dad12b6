// Keeps what the monitors offer and what they've answered, and chooses offers that don't overlap.
// No group is asked for twice.
import ./cover { Cover, Group, Histogram, Monitor, Part }
import ./histogram { Micros }
import ./monitors { Answer, Monitors }

// Once a group has answered, `group` is what it really counted and not what the catalog promised.
pub data Offer { group: Group, answer: Answer? = none }

// A position in a Survey's offers.
pub type OfferId = Size

pub type Survey {
  pub readonly offers: List<Offer>,
  // Every cluster that a catalog lists, with the offers that a catalog puts it in.
  by_cluster: Map<Text, List<OfferId>>,
  // The offer of each cluster's own histogram, on each monitor that lists it.
  pub readonly own: Map<(Monitor, Text), OfferId>,
  pub readonly target: Micros,
}
  claim every offer in @offers {
    if offer.answer is some(:answered(part)) { identical(offer.group, part.group) }
  }

pub fn Survey.new(groups: [Group], target: Micros) -> Survey {
  claim every cluster: Text {
    result.lists(cluster) == groups.any(group => group.clusters.has(cluster))
  }

  // It knows the own histogram of every cluster that a monitor lists.
  claim every group in groups {
    every cluster in group.clusters { result.own.has((group.monitor, cluster)) }
  }

  claim every key, id in result.own {
    id < groups.size
      and groups[id].monitor == key.0
      and groups[id].is_own_histogram()
      and groups[id].clusters.has(key.1)
  }

  var by_cluster = Map<Text, List<OfferId>>(), own = Map<(Monitor, Text), OfferId>()
  for id, group in groups {
    for cluster in group.clusters {
      by_cluster.get_or_insert(cluster, []).push(id)
      if group.is_own_histogram() { _ = own.get_or_insert((group.monitor, cluster), id) }
    }
  }

  if not groups.all(group => group.clusters.all(cluster => own.has((group.monitor, cluster)))) {
    panic("a catalog lists its groups' clusters")
  }

  Survey { offers: groups.map(group => Offer { group }), by_cluster, own, target }
}

pub spec fn Survey.lists(self, cluster: Text) -> Bool { @by_cluster.has(cluster) }

pub spec fn Survey.has_received(self, part: Part) -> Bool {
  @offers.any(offer => offer.answer is some(:answered(sent)) and identical(sent, part))
}

// It has the same offers as `earlier`, and each is unchanged unless it has had its answer since.
pub spec fn Survey.follows(self, earlier: Survey) -> Bool {
  @target == earlier.target
    and identical(@own, earlier.own)
    and @offers.size == earlier.offers.size
    and every id, before in earlier.offers {
      identical(@offers[id], before) or (before.answer is none and @offers[id].answer is not none)
    }
}

// Every cluster that a catalog lists.
pub fn Survey.fleet(self) -> Set<Text> {
  claim every cluster: Text { result.has(cluster) == @lists(cluster) }

  Set.of(@by_cluster.keys())
}

// The offer of the cluster's own histogram, on a monitor that lists the cluster.
pub fn Survey.own_offer(self, monitor: Monitor, cluster: Text) -> OfferId {
  @own.get((monitor, cluster)) else panic("a catalog lists its groups' clusters")
}

// Covers as many of the clusters as it can, taking groups in order of priority and then of size.
pub fn Survey.cover(
  edit self,
  clusters: Set<Text>,
  priority: fn(Survey, Group) -> Int = no_priority,
) -> Cover {
  claim @follows(old self)

  loop {
    plan = @pack(@offers_within(clusters), priority)
    if not @ask(plan) { return @cover_of(plan) }
  }
}

// Returns the histograms that `propose` picks in place of each part. It's asked again whenever
// answers come, so it can pick others for those that failed or left clusters out.
pub fn Survey.alternatives(
  edit self,
  parts: [Part],
  propose: fn(Survey, Histogram) -> List<OfferId>,
) -> List<List<Part>> {
  claim @follows(old self)
  claim result.size == parts.size
  claim every pieces in result {
    every piece in pieces { @has_received(piece) }
  }

  loop {
    plans = parts.map(part => propose(self, part))
    if not @ask(plans.flat_map(plan => plan)) { return plans.map(plan => @parts(plan)) }
  }
}

// The next level down from a group, from either monitor. It covers as much of it as it can.
pub fn Survey.subgroups(self, group: Group) -> List<OfferId> {
  within = @offers_within(group.clusters)
  @pack(within.filter(id => @offers[id].group.clusters.size < group.clusters.size))
}

// The offers that haven't failed, and that count nothing outside `clusters`.
pub fn Survey.offers_within(self, clusters: Set<Text>) -> List<OfferId> {
  @offers_listing(clusters).filter(id => clusters.has_all(@offers[id].group.clusters))
}

// The offers that haven't failed, and that count at least one of `clusters`.
pub fn Survey.offers_with_any(self, clusters: Set<Text>) -> List<OfferId> {
  @offers_listing(clusters).filter(id => {
    @offers[id].group.clusters.any(cluster => clusters.has(cluster))
  })
}

// The offers that haven't failed, of those that a catalog puts any of `clusters` in.
fn Survey.offers_listing(self, clusters: Set<Text>) -> List<OfferId> {
  var listing = Set<OfferId>()
  for cluster in clusters {
    listing.extend(@by_cluster.get(cluster) else panic("an answer has only listed clusters"))
  }

  listing.into_list().filter(id => @offers[id].answer is not some(:failed(_)))
}

// The histograms that have come, of those that count nothing outside `clusters`.
pub fn Survey.received(self, clusters: Set<Text>) -> List<Part> {
  @parts(@offers_within(clusters).filter(id => @offers[id].answer is not none))
}

// Covers as many of the clusters as it can without a call.
pub fn Survey.received_cover(self, clusters: Set<Text>) -> Cover {
  @pack_received(@offers_within(clusters))
}

pub fn Survey.pack_received(self, candidates: [OfferId]) -> Cover {
  claim every cluster in result.clusters {
    candidates.any(
      id => id < @offers.size
        and @offers[id].answer is some(:answered(_))
        and @offers[id].group.clusters.has(cluster)
    )
  }

  received = candidates.filter(id => @offers[id].answer is some(:answered(_)))
  @cover_of(@pack(received))
}

// Picks offers that don't overlap, in order of priority. After that larger groups come first, since
// they take fewer calls, and then those whose edges are closest around the target.
pub fn Survey.pack(
  self,
  candidates: [OfferId],
  priority: fn(Survey, Group) -> Int = no_priority,
) -> List<OfferId> {
  claim every id in result { candidates.has(id) }

  ranks = candidates.map(id => {
    group = @offers[id].group
    (-priority(self, group), -group.clusters.size, histogram.gap_around(group.edges, @target), id)
  })

  var plan = List<OfferId>(), taken = Set<Text>()
  for (_, _, _, id) in ranks.sorted() {
    clusters = @offers[id].group.clusters
    if clusters.any(cluster => taken.has(cluster)) { continue }
    taken.add_all(clusters)
    plan.push(id)
  }

  plan
}

// Leaves the choice to the groups' sizes and edges.
pub fn no_priority(_survey: Survey, _group: Group) -> Int { 0 }

// Asks for those that haven't been asked for yet, and returns whether there were any.
pub fn Survey.ask(edit self, plan: [OfferId]) -> Bool {
  claim @follows(old self)
  claim every id in plan { @offers[id].answer is not none }

  unasked = @unasked(plan)
  if unasked.is_empty() { return false }

  :ok(answers) = Monitors.histograms(@groups(unasked)) else panic("nothing cancels a survey")
  for i, id in unasked {
    invariant every at, before in old @offers {
      if before.answer is not none { identical(@offers[at], before) }
    }

    invariant every at, before in old @offers {
      identical(@offers[at], before) or @offers[at].answer is not none
    }

    invariant every done in unasked[..i] { @offers[done].answer is not none }

    @receive(id, answers[i])
  }

  true
}

pub fn Survey.unasked(self, plan: [OfferId]) -> List<OfferId> {
  plan.filter(id => @offers[id].answer is none)
}

pub fn Survey.groups(self, plan: [OfferId]) -> List<Group> { plan.map(id => @offers[id].group) }

pub fn Survey.receive(edit self, id: OfferId, answer: Answer) {
  edit offer = @offers[id]
  if answer is :answered(part) { offer.group = part.group }
  offer.answer = answer
}

// The plan's offers all have to have answered, and mustn't overlap.
pub fn Survey.cover_of(self, plan: [OfferId]) -> Cover {
  Cover.of(@parts(plan)) else panic("a plan has no overlaps")
}

fn Survey.parts(self, plan: [OfferId]) -> List<Part> {
  claim every part in result { @has_received(part) }

  plan.map(id => {
    some(:answered(part)) = @offers[id].answer else panic("a finished plan has all its answers")
    part
  })
}
