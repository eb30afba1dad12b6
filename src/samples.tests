// Short ways for tests to write histograms.
import ./cover { Cover, Group, Histogram, Monitor, Part }
import ./histogram { Count, Edges }

// The clusters are separated by spaces.
pub fn part(clusters: Str, edges: Edges, counts: [Count], monitor: Monitor = :a) -> Part {
  group = Group { monitor, name: clusters, clusters: names(clusters), edges }
  buckets = histogram.buckets_of(edges, counts) else panic("the sizes match")
  Frozen.of(Histogram { group, buckets })
}

pub fn names(words: Str) -> Set<Text> { Set.of(words.words().map(word => Text(word))) }

pub fn cover_of(parts: [Part]) -> Cover { Cover.of(parts) else panic("they don't overlap") }
