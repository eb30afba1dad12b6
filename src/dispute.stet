// The slow list comes from a few of the histograms that were received. Others may go against it.
import ./cover { Group, Part }
import ./histogram { Micros }
import ./slow_tail { Ranking, SlowCount, slow_count }

// A histogram whose slow requests are at least `margin` more or fewer than the list allows.
pub data Dispute { group: Group, slow: SlowCount, margin: i128 }

// Those with the widest margins come first.
pub fn find_all(ranking: Ranking, received: [Part], target: Micros) -> List<Dispute> {
  var places = Map<Text, Size>()
  for place, suspect in ranking.top {
    for cluster in suspect.clusters { places[cluster] = place }
  }

  disputes = received.filter_map(part => {
    listed = listed_for(part.group.clusters, ranking, places)
    slow = slow_count(part.buckets, target)
    margin = max(slow.at_least - listed.at_most, listed.at_least - slow.at_most)
    if margin > 0 { Dispute { group: part.group, slow, margin } } else { none }
  })

  disputes.sorted_by(dispute => -dispute.margin)
}

// How many slow requests the list allows these clusters together.
fn listed_for(clusters: Set<Text>, ranking: Ranking, places: Map<Text, Size>) -> SlowCount {
  held = clusters.filter_map(cluster => places.get(cluster))
  var listed = SlowCount {
    at_least: 0,
    at_most: ranking.others_at_most * (clusters.size - held.size),
  }

  for place in Set.of(held) {
    suspect = ranking.top[place]
    listed.at_most += suspect.slow.at_most

    // Otherwise an entry's slow requests may all be in its other clusters.
    if suspect.clusters.all(cluster => clusters.has(cluster)) {
      listed.at_least += suspect.slow.at_least
    }
  }

  listed
}
