// The calls that a Prometheus server answers, and the checks on what it says.
import decimal
import json { Json }
import unicode
import web
import ./calls { Unusable, Window }
import ./cover { Group, Histogram, Monitor }
import ./histogram { Edges, Micros, endless }
import ./promql { Schema, hour_before }
import ./rises { Scrape, lookback }
import ./scrapes { Bound, Series, Source }

type Labels = Map<Text, Text>

data Reply<T> { status: Text, warnings: List<Text> = [], data: Results<T>? }
data Results<T> { result_type: Text, result: List<T> }
data Entry is Json { metric: Labels }
data RangeEntry is Json { metric: Labels, values: List<(F64, Text)> }

Reply<T: Json + Owned> is Json
Results<T: Json + Owned> is Json { casing = :camel }

// Returns each cluster as a group of one, with every edge that it has had lately.
pub fn catalog(
  client: web.Client,
  schema: Schema,
  monitor: Monitor,
  window: Window,
) -> List<Group> {
  claim if succeeds {
    result.size > 0
      and result.all(group => group.monitor == monitor and not group.clusters.is_empty())
  }

  // The extra hour keeps a cluster that has just died on the roster.
  query = schema.catalog_query(window.end - window.start + hour_before)
  var edges_of = Map<Text, Set<Micros>>()
  for entry in ask<Entry>(client, query, window.end, "vector") {
    edge = bound_of(entry.metric).edge
    edges_of.get_or_insert(cluster_of(entry.metric, schema), Set()).add(edge)
  }

  // Prometheus answers in any order, which mustn't break ties in the report.
  names = edges_of.keys().sorted()
  if names.is_empty() { fail Unusable { reason: "it lists no clusters" } }

  // A query finds just one spelling of a name, so a second one would go uncounted.
  _ = calls.cluster_set(names.map(name => calls.Name(name)))
  names.map(name => {
    edges = edges_of.get(name) else panic("it's one of the keys")
    Group {
      monitor,
      name,
      clusters: Set.of([unicode.name_key(name)]),
      edges: Edges(edges.keys().filter(edge => edge != endless).sorted()),
    }
  })
}

// This may take two calls. `next_client` gives a client for each, or fails if there's no time left.
pub fn histogram_of(
  next_client: fn() -> web.Client fails Unusable,
  schema: Schema,
  group: Group,
  window: Window,
) -> Histogram {
  found = scrapes.tally(read_series(next_client(), schema, group, window), window)
  if not found.large_newcomers.is_empty() {
    earlier = earlier_sources(next_client(), schema, group, window.start) catch e {
      fail Unusable { reason: "a source may be new, but the hour before is unknown: {e.reason}" }
    }

    if earlier.has_any(found.large_newcomers) {
      fail Unusable { reason: "a source came back after a gap, so its requests can't be placed" }
    }
  }

  Histogram {
    group: Group { ..group, edges: found.edges },
    buckets: histogram.buckets_of(found.edges, found.counts) else panic("each bucket has a count"),
    is_interrupted: found.is_interrupted,
  }
}

fn read_series(client: web.Client, schema: Schema, group: Group, window: Window) -> List<Series> {
  query = schema.scrapes_query(group.name, window.end - window.start + lookback)
  ask<RangeEntry>(client, query, window.end, "matrix").map(entry => Series {
    source: source_of(entry.metric, schema, group),
    bound: bound_of(entry.metric),
    samples: entry.values.map(((at, total)) => {
      Scrape { at: moment_of(at), value: decimal.read(total, 0) }
    }),
  })
}

// The group's sources that were scraped in the hour up to `start`.
fn earlier_sources(client: web.Client, schema: Schema, group: Group, start: Moment) -> Set<Source> {
  entries = ask<Entry>(client, schema.last_hour_query(group.name), start, "vector")
  Set.of(entries.map(entry => source_of(entry.metric, schema, group)))
}

// The server's own words aren't passed on, since they could repeat its token.
fn ask<T: Json + Owned>(client: web.Client, query: Str, at: Moment, result_type: Str) -> List<T> {
  seconds = decimal.text(at.micros(), 6).without_trailing_zeros()
  reply = calls.get<Reply<T>>(client, "/api/v1/query?query={query}&time={seconds}")
  if reply.status != "success" { fail Unusable { reason: "its reply isn't a success" } }
  if not reply.warnings.is_empty() { fail Unusable { reason: "its reply has warnings" } }
  if take reply.data is some(found) and found.result_type == result_type { return found.result }
  fail Unusable { reason: "its reply has no {result_type}" }
}

fn cluster_of(labels: Labels, schema: Schema) -> Text {
  if labels.get(schema.cluster_label) is some(name) and not unicode.trim(name).is_empty() {
    return name
  }

  fail Unusable { reason: "a series has no {schema.cluster_label} label" }
}

fn bound_of(labels: Labels) -> Bound {
  le = labels.get("le") else fail Unusable { reason: "a series has no le label" }
  Bound.read(le) else fail Unusable { reason: "a bucket edge isn't a time from 0, or is too large" }
}

// The metric's name is left out too, since PromQL's functions may drop it.
fn source_of(labels: Labels, schema: Schema, group: Group) -> Source {
  if not group.clusters.has(unicode.name_key(cluster_of(labels, schema))) {
    fail Unusable { reason: "it sent a series from another cluster" }
  }

  labels
    .map((name, value) => (name, value))
    .filter(label => label.0 is not "le" | "__name__")
    .sorted()
}

fn moment_of(seconds: F64) -> Moment {
  if scrapes.micros_of(seconds) is some(micros) and Moment.checked_from_micros(micros) is some(at) {
    return at
  }

  fail Unusable { reason: "a scrape's time is out of range" }
}
