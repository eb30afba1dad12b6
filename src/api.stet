// The calls that a monitor answers if it isn't a Prometheus server, and the checks on what it says.
import json { Json }
import web
import ./calls { Name, Unusable, Window, cluster_set, get }
import ./cover { Group, Histogram, Monitor }
import ./histogram { Count, Edges, Micros }

type Milliseconds = Decimal(3)
type SentCount = Int where it >= 0

data CatalogBody is Json { clusters: List<ClusterEntry>, groups: List<GroupEntry> = [] }
data ClusterEntry is Json { name: Name, edges_ms: List<Milliseconds> }
data GroupEntry is Json { name: Name, clusters: List<Name>, edges_ms: List<Milliseconds> }

data HistogramBody is Json {
  start: Moment,
  end: Moment,
  clusters: List<Name>,
  edges_ms: List<Milliseconds>,
  counts: List<SentCount>,
}

// Returns every group that the monitor offers, with each cluster as a group of one.
pub fn catalog(client: web.Client, monitor: Monitor) -> List<Group> {
  claim if succeeds {
    result.size > 0
      and result.all(group => group.monitor == monitor and not group.clusters.is_empty())
  }

  body = get<CatalogBody>(client, "/catalog")

  // A monitor that has just restarted may not know yet what it watches.
  if body.clusters.is_empty() { fail Unusable { reason: "it lists no clusters" } }

  known = cluster_set(body.clusters.map(cluster => cluster.name))
  alone = body.clusters.map(cluster => GroupEntry {
    name: cluster.name,
    clusters: [cluster.name],
    edges_ms: cluster.edges_ms,
  })

  var groups = List<Group>(), names = Set<Text>()
  for entry in alone + body.groups {
    if not names.add(entry.name) { fail Unusable { reason: "it lists {entry.name} twice" } }
    clusters = cluster_set(entry.clusters)
    if not known.has_all(clusters) {
      fail Unusable { reason: "its group {entry.name} has a cluster that it doesn't list" }
    }

    edges = edges_of(entry.edges_ms)
    if not clusters.is_empty() {
      groups.push(Group { monitor, name: entry.name, clusters, edges })
    }
  }

  groups
}

// The answer may leave out some of the group's clusters, and have other edges than the catalog did.
pub fn histogram_of(client: web.Client, group: Group, window: Window) -> Histogram {
  path: Url = "/histogram?name={group.name}&start={window.start}&end={window.end}"
  body = get<HistogramBody>(client, path)
  if body.start != window.start or body.end != window.end {
    fail Unusable { reason: "it answered for another time window" }
  }

  clusters = cluster_set(body.clusters)
  if clusters.is_empty() { fail Unusable { reason: "no cluster reported to it" } }
  if not group.clusters.has_all(clusters) {
    fail Unusable { reason: "it counted a cluster from outside the group" }
  }

  edges = edges_of(body.edges_ms)
  buckets = histogram.buckets_of(edges, body.counts.map(count => Count(count)))
    else fail Unusable { reason: "it didn't send one more count than edges" }
  Histogram { group: Group { monitor: group.monitor, name: group.name, clusters, edges }, buckets }
}

fn edges_of(edges_ms: [Milliseconds]) -> Edges {
  times = edges_ms.map(edge => {
    Micros.of(edge.units) else fail Unusable { reason: "a bucket edge is out of range" }
  })

  Edges.of(times) else fail Unusable { reason: "its bucket edges don't rise from 0 or more" }
}
