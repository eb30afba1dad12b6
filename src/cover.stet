// Histograms that can be added together, because no two of them count the same cluster.
import unicode
import ./histogram { Bucket, Edges, all_requests, fewest_within, most_within }

pub table Monitor | label: Str {
  a               | "A"
  b               | "B"
}

// Some clusters that a monitor has one histogram of. A cluster by itself is a group of one.
pub data Group { monitor: Monitor, name: Text, clusters: Set<Text>, edges: Edges }

pub fn Group.label(self) -> Text { "{@name} on {@monitor.label}" }

// Whether it's a cluster by itself, under that cluster's name. A catalog may also have groups of
// just one cluster under other names, and those are groups like any other.
pub fn Group.is_own_histogram(self) -> Bool {
  @clusters.size == 1 and @clusters.has(unicode.name_key(@name))
}

// The group's clusters and edges are those that the monitor's answer had. It's interrupted if a
// source restarted or stopped, so that some requests may be missing.
pub data Histogram { group: Group, buckets: List<Bucket>, is_interrupted: Bool = false }

pub type Part = Frozen<Histogram>

pub type Cover { pub readonly parts: List<Part> = [], pub readonly clusters: Set<Text> = Set() }
  // Each of its clusters is counted exactly once, and no other is counted.
  claim every cluster: Text {
    @parts.count(part => part.group.clusters.has(cluster)) == Int(@clusters.has(cluster))
  }

// Returns none if two of the parts share a cluster.
pub fn Cover.of(parts: [Part]) -> Cover? {
  claim if result is some(cover) { identical(cover.parts, parts) }
  claim if result is none {
    any cluster: Text { parts.count(part => part.group.clusters.has(cluster)) > 1 }
  }

  var cover = Cover {}
  for part in parts {
    if not cover.add(part) { return none }
  }

  cover
}

fn Cover.add(edit self, part: Part) -> Bool {
  if @clusters.has_any(part.group.clusters) { return false }
  @clusters.add_all(part.group.clusters)
  @parts.push(part)
  true
}

pub spec fn Cover.requests(self) -> Int { @parts.sum(part => all_requests(part.buckets)) }

pub fn Cover.buckets(self) -> List<Bucket> {
  // Each part's requests are there once, in the buckets that they came in.
  claim all_requests(result) == @parts.sum(part => all_requests(part.buckets))
  claim every time: Int {
    fewest_within(result, time) == @parts.sum(part => fewest_within(part.buckets, time))
      and most_within(result, time) == @parts.sum(part => most_within(part.buckets, time))
  }

  @parts.flat_map(part => part.buckets)
}

// Swaps each part for its alternative, if that counts just the same clusters.
pub fn Cover.replacing(self, alternatives: [List<Part>]) -> Cover {
  require alternatives.size == @parts.size
  claim result.clusters == @clusters

  var parts = List<Part>()
  for i, part in @parts {
    counted = alternatives[i].sum(piece => piece.group.clusters.size)
    if counted == part.group.clusters.size {
      parts.extend(alternatives[i])
    } else {
      parts.push(part)
    }
  }

  replaced = Cover.of(parts) else panic("alternatives don't overlap")
  if replaced.clusters != @clusters { panic("an alternative stays inside its part") }
  replaced
}
