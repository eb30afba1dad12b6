// Many histograms are in no reading: the levels that the drill-down passed through, and the pieces
// of a group whose other pieces failed. The result mustn't go against those either.
import ./cover { Cover, Part }
import ./histogram { Micros, possibly_within, surely_within, total }

// The covers that say the most against a verdict: those with the most requests, with the most that
// were surely slower than the target, and with the most that surely weren't.
pub fn witnesses(received: [Part], target: Micros) -> List<Cover> {
  [
    heaviest(received, part => total(part.buckets)),
    heaviest(received, part => total(part.buckets) - possibly_within(part.buckets, target)),
    heaviest(received, part => surely_within(part.buckets, target)),
  ]
}

// Goes from small groups to large ones, and swaps each in if it outweighs those that it overlaps.
// That finds the heaviest cover if the groups nest. If they don't, it still finds one that's as
// heavy as any one part, and as any choice of the clusters' own histograms.
fn heaviest(parts: [Part], weight: fn(Part) -> i128) -> Cover {
  by_size = parts.sorted_by(part => part.group.clusters.size)
  weights = by_size.map(part => weight(part))

  // Each cluster in the cover so far, with the position of the part that counts it.
  var holders = Map<Text, Size>()
  for position, part in by_size {
    rivals = Set.of(part.group.clusters.filter_map(cluster => holders.get(cluster))).into_list()
    if weights[position] < rivals.sum(rival => weights[rival]) { continue }

    for rival in rivals {
      for cluster in by_size[rival].group.clusters { _ = holders.swap_remove(cluster) }
    }

    for cluster in part.group.clusters { holders[cluster] = position }
  }

  Cover.of(Set.of(holders.values()).map(position => by_size[position]))
    else panic("each cluster has one holder")
}
