// Many histograms are in no reading: the levels that the drill-down passed through, and the pieces
// of a group whose other pieces failed. The result mustn't go against those either.
import graph
import ./cover { Cover, Part }
import ./histogram { Micros, possibly_within, surely_within, total }
import ./readings { Readings }

// Adds witnesses for the target and for each end of the range, until those ends stop moving.
pub fn add_witnesses(received: [Part], edit readings: Readings) {
  var checked = Set<Micros>()
  loop {
    var times: List<Micros> = [readings.target]
    if readings.stretched_range() is some(range) { times.extend([range.above, range.up_to]) }
    time = times.first_where(candidate => not checked.has(candidate)) else return
    checked.add(time)
    for witness in witnesses(received, time) {
      readings.add_witness(witness)  // allow(slow-guard): finding a witness takes longer
    }
  }
}

// The covers that say the most about which side of `time` the percentile is on: those with the most
// requests, with the most that were surely slower, and with the most that surely weren't.
fn witnesses(received: [Part], time: Micros) -> List<Cover> {
  [fullest(received), slowest(received, time), fastest(received, time)]
}

pub fn fullest(received: [Part]) -> Cover { heaviest(received, part => total(part.buckets)) }

pub fn slowest(received: [Part], time: Micros) -> Cover {
  heaviest(received, part => total(part.buckets) - possibly_within(part.buckets, time))
}

pub fn fastest(received: [Part], time: Micros) -> Cover {
  heaviest(received, part => surely_within(part.buckets, time))
}

data Weighed { part: Part, weight: i128 }

fn total_weight(parts: [Weighed]) -> i128 { parts.sum(weighed => weighed.weight) }

// Trying every choice can take exponential time, so a search may visit only this many clusters.
const max_effort = 500_000

// The parts that weigh the most together, of those that don't overlap.
fn heaviest(parts: [Part], weight: fn(Part) -> i128, effort: Int = max_effort) -> Cover {
  by_size = parts.sorted_by(part => part.group.clusters.size)
  var effort_left = effort
  chosen = search(by_size.map(part => Weighed { part, weight: weight(part) }), edit effort_left)
  Cover.of(chosen.map(weighed => weighed.part)) else panic("the chosen parts don't overlap")
}

// Tries each tangle with its largest group and without it, for as long as the effort lasts.
fn search(by_size: [Weighed], edit effort_left: Int) -> List<Weighed> {
  if effort_left <= 0 { return swap_in(by_size) }
  effort_left -= by_size.sum(weighed => weighed.part.group.clusters.size)

  var chosen = List<Weighed>()
  for tangle in tangles(by_size) {
    (smaller, largest) = (tangle[..tangle.size - 1], tangle[tangle.size - 1])
    apart = smaller.filter(other => {
      not other.part.group.clusters.any(cluster => largest.part.group.clusters.has(cluster))
    })

    including = search(apart, edit effort_left) + [largest]
    excluding = search(smaller, edit effort_left)
    chosen.append(
      if total_weight(including) >= total_weight(excluding) { including } else { excluding }
    )
  }

  chosen
}

// Splits the parts into lists that have no cluster in common, and keeps their order in each.
fn tangles(parts: [Weighed]) -> List<List<Weighed>> {
  var joined = graph.UnionFind.new(), first_with = Map<Text, Size>()
  for position, weighed in parts {
    for cluster in weighed.part.group.clusters {
      _ = joined.union(first_with.get_or_insert(cluster, position), position)
    }
  }

  var by_root = Map<Size, List<Weighed>>()
  for position, weighed in parts {
    by_root.get_or_insert(joined.find(position), []).push(weighed)
  }

  by_root.values()
}

// Goes from small groups to large ones, and swaps each in if it outweighs those that it overlaps.
// That finds the heaviest cover if the groups nest. If they don't, it still finds one that's as
// heavy as any one part, and as any choice of the clusters' own histograms.
fn swap_in(by_size: [Weighed]) -> List<Weighed> {
  // Each cluster in the cover so far, with the position of the part that counts it.
  var holders = Map<Text, Size>()
  for position, weighed in by_size {
    clusters = weighed.part.group.clusters
    rivals = Set.of(clusters.filter_map(cluster => holders.get(cluster))).into_list()
    if weighed.weight < rivals.sum(rival => by_size[rival].weight) { continue }

    for rival in rivals {
      for cluster in by_size[rival].part.group.clusters { _ = holders.swap_remove(cluster) }
    }

    for cluster in clusters { holders[cluster] = position }
  }

  Set.of(holders.values()).map(position => by_size[position])
}
