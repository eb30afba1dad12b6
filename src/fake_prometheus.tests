// A Prometheus server that knows the three queries, and looks only at their clusters and spans.
import json
import time

// A sample's time is in seconds after the start of the window that a scene has by default.
data Stored { cluster: Text, instance: Text, le: Text, second: Int, total: Int }

pub data FakePrometheus {
  samples: List<Stored> = [],
  label: Text = "cluster",
  warnings: List<Text> = [],
}

// Each scrape is its time, and a total for each `le`.
pub fn FakePrometheus.with_source(
  self,
  cluster: Str,
  instance: Str,
  scrapes: [(Int, List<Int>)],
  les: Str = "0.1 0.25 +Inf",
) -> FakePrometheus {
  var server = copy self
  for (second, totals) in scrapes {
    for i, le in les.words().list() {
      server.samples.push(Stored { cluster, instance, le, second, total: totals[i] })
    }
  }

  server
}

// ## Sample servers

// The cluster x has just the source p.
pub fn one_source(scrapes: [(Int, List<Int>)]) -> FakePrometheus {
  FakePrometheus {}.with_source("x", "p", scrapes)
}

// Its cluster has 1,000 requests in the window, and 5 are over 250 ms.
pub fn steady(cluster: Str = "x") -> FakePrometheus {
  FakePrometheus {}.with_source(cluster, "p", [
    (-70, [4000, 4000, 4000]),
    (-10, [5000, 5000, 5100]),
    (140, [5500, 5520, 5622]),
    (290, [5950, 5995, 6100]),
  ])
}

// The source q begins with too many requests to be taken for new without asking.
pub fn with_newcomer() -> FakePrometheus {
  steady().with_source("x", "q", [(140, [1000, 1000, 1050]), (290, [1100, 1100, 1150])])
}

// ## How it answers

const window_start = (time.parse("2027-03-01T08:55:00Z") else panic("it's a time")).seconds()

data Found { metric: Map<Text, Text>, value: (Int, Text)?, values: List<(Int, Text)>? }
data Results { result_type: Text, result: List<Found> }
data Reply is json.Json { status: Text = "success", warnings: List<Text>, data: Results }

Results is json.Json { result_type as "resultType" }

pub fn FakePrometheus.answer(self, query: Str, at: Str) -> Text {
  now = at.to_int() else panic("a scene's windows end on whole seconds")
  is_catalog = query.starts_with("count by ({@label}, le) (count_over_time(")
  is_matrix = not is_catalog and not query.starts_with("last_over_time(")
  (series, some(rest)) = query.cut_last('[') else panic("it has a span")
  span = time.parse_duration(rest.cut(']').0) else panic("that's a span")

  var by_labels = Map<List<(Text, Text)>, List<(Int, Text)>>()
  for sample in @samples.sorted_by(sample => sample.second) {
    scraped = window_start + sample.second
    if not (now - span.seconds() < scraped <= now) { continue }

    var labels: List<(Text, Text)> = [(@label, sample.cluster), ("le", sample.le)]
    if not is_catalog {
      if not series.ends_with("{@label}={json.quote(sample.cluster)}\}") { continue }
      labels.extend([("__name__", "rt_bucket"), ("instance", sample.instance)])
    }

    by_labels.get_or_insert(labels, []).push((scraped, "{sample.total}"))
  }

  result = by_labels.map((labels, values) => Found {
    metric: Map.of_pairs(labels),
    value: if is_matrix { none } else { (now, "1") },
    values: if is_matrix { copy values } else { none },
  })

  json.encode(Reply {
    warnings: @warnings,
    data: Results {
      result_type: if is_matrix { "matrix" } else { "vector" },
      result: result.reversed(),
    },
  })
}
