// Counts the fleet for the first time. Every cluster that this leaves out is named as silent, so
// unlike the later steps it works around groups that hang, by asking for their overdue clusters.
import ./cover { Cover, Group }
import ./monitors { Monitors, Overdue }
import ./survey { OfferId, Survey, no_priority }

// Covers the fleet with large groups, and turns to others for any clusters that those don't bring.
// A cluster is left out only after every histogram that lists it has been asked for.
pub fn first_cover(edit survey: Survey) -> Cover {
  fleet = survey.fleet()
  var overdue = Set<Overdue>()
  largest = carry_out(edit survey, edit overdue, (known, late) => choose(known, late, fleet))
  first = survey.cover_of(largest)

  // Their own histograms have failed, but a group that overlaps the chosen ones may have them.
  left_out = fleet.difference(first.clusters)
  rescuers = carry_out(edit survey, edit overdue, (known, _) => known.offers_with_any(left_out))
  if rescuers.is_empty() { return first }

  rearranged = carry_out(edit survey, edit overdue, (known, late) => {
    choose(known, late, fleet, priority: clusters_only_in_groups)
  })

  second = survey.cover_of(rearranged)
  if is_better(second, first, overdue) { second } else { first }
}

fn clusters_only_in_groups(survey: Survey, group: Group) -> Int {
  group.clusters.count(cluster => survey.offers_within(Set.of([cluster])).is_empty())
}

// It mustn't give up an overdue cluster, which may have had no time left to be asked for.
fn is_better(second: Cover, first: Cover, overdue: Set<Overdue>) -> Bool {
  given_up = first.clusters.difference(second.clusters)
  second.clusters.size > first.clusters.size and not overdue.any(late => given_up.has(late.cluster))
}

// Picks offers that don't overlap, but waits on no more groups for an overdue cluster unless its
// own histogram has failed.
fn choose(
  survey: Survey,
  overdue: Set<Overdue>,
  fleet: Set<Text>,
  priority: fn(Survey, Group) -> Int = no_priority,
) -> List<OfferId> {
  wanted_alone = Set.of(overdue.filter_map(late => {
    own = survey.offers[survey.own_offer(late.monitor, late.cluster)]
    if own.answer is some(:failed(_)) { none } else { Text(late.cluster) }
  }))

  candidates = survey.offers_within(fleet).filter(id => {
    offer = survey.offers[id]
    offer.answer is not none
      or not offer.group.clusters.has_any(wanted_alone)
      or is_overdue(survey, overdue, id)
  })

  survey.pack(candidates, priority)
}

// Whether the offer is the own histogram of a cluster that's overdue on that monitor.
fn is_overdue(survey: Survey, overdue: Set<Overdue>, id: OfferId) -> Bool {
  Group { monitor, clusters, .. } = survey.offers[id].group
  clusters.size == 1 and clusters.any(cluster => {
    overdue.has(Overdue { monitor, cluster }) and survey.own_offer(monitor, cluster) == id
  })
}

// Asks for the offers that `propose` picks, with the overdue ones first. It proposes again after
// each round, which may have stopped early, and returns the first plan that needs no more calls.
fn carry_out(
  edit survey: Survey,
  edit overdue: Set<Overdue>,
  propose: fn(Survey, Set<Overdue>) -> List<OfferId>,
) -> List<OfferId> {
  loop {
    plan = propose(survey, overdue)
    unasked = survey.unasked(plan).sorted_by(id => not is_overdue(survey, overdue, id))
    if unasked.is_empty() { return plan }

    :ok(progress) =
      Monitors.histograms_to_count(survey.groups(unasked)) else panic("nothing cancels a survey")
    for i, id in unasked {
      if progress.answers[i] is some(answer) { survey.receive(id, answer) }
    }

    overdue.extend(progress.overdue)
  }
}
