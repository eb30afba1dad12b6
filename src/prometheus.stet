// The calls that a Prometheus server answers, and the checks on what it says.
import decimal
import json { Json }
import unicode
import web
import ./api { Unusable, Window }
import ./cover { Group, Monitor }
import ./histogram { Edges, Micros, endless }
import ./promql { Schema }
import ./scrapes { Bound }

type Labels = Map<Text, Text>

data Reply<T> { status: Text, warnings: List<Text> = [], data: Results<T>? }
data Results<T> { result_type: Text, result: List<T> }
data Entry is Json { metric: Labels }

Reply<T: Json + Owned> is Json
Results<T: Json + Owned> is Json { casing = :camel }

// Returns each cluster as a group of one, with every edge that it has had lately.
pub fn catalog(
  client: web.Client,
  schema: Schema,
  monitor: Monitor,
  window: Window,
) -> List<Group> {
  claim if succeeds {
    result.size > 0
      and result.all(group => group.monitor == monitor and not group.clusters.is_empty())
  }

  // The extra hour keeps a cluster that has just died on the roster.
  query = schema.catalog_query(window.end - window.start + 1h)
  var edges_of = Map<Text, Set<Micros>>()
  for entry in ask<Entry>(client, query, window.end, "vector") {
    edge = bound_of(entry.metric).edge
    edges_of.get_or_insert(cluster_of(entry.metric, schema), Set()).add(edge)
  }

  // Prometheus answers in any order, which mustn't break ties in the report.
  names = edges_of.keys().sorted()
  if names.is_empty() { fail Unusable { reason: "it lists no clusters" } }

  // A query finds just one spelling of a name, so a second one would go uncounted.
  _ = api.cluster_set(names.map(name => api.Name(name)))
  names.map(name => {
    edges = edges_of.get(name) else panic("it's one of the keys")
    Group {
      monitor,
      name,
      clusters: Set.of([unicode.name_key(name)]),
      edges: Edges(edges.keys().filter(edge => edge != endless).sorted()),
    }
  })
}

// The server's own words aren't passed on, since they could repeat its token.
fn ask<T: Json + Owned>(client: web.Client, query: Str, at: Moment, result_type: Str) -> List<T> {
  seconds = decimal.text(at.micros(), 6).without_trailing_zeros()
  reply = api.get<Reply<T>>(client, "/api/v1/query?query={query}&time={seconds}")
  if reply.status != "success" { fail Unusable { reason: "its reply isn't a success" } }
  if not reply.warnings.is_empty() { fail Unusable { reason: "its reply has warnings" } }
  if take reply.data is some(found) and found.result_type == result_type { return found.result }
  fail Unusable { reason: "its reply has no {result_type}" }
}

fn cluster_of(labels: Labels, schema: Schema) -> Text {
  if labels.get(schema.cluster_label) is some(name) and not unicode.trim(name).is_empty() {
    return name
  }

  fail Unusable { reason: "a series has no {schema.cluster_label} label" }
}

fn bound_of(labels: Labels) -> Bound {
  le = labels.get("le") else fail Unusable { reason: "a series has no le label" }
  Bound.read(le) else fail Unusable { reason: "a bucket edge isn't a time from 0, or is too large" }
}
