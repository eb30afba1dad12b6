fn schema(metric: Str, cluster_label: Label = "cluster") -> Schema {
  Schema { metric: Metric.read(metric) else panic("it's valid"), cluster_label }
}

test "the three queries pass on the metric's matchers" {
  web = schema(`rt{job="web"}`)
  expect web.catalog_query(65m)
    == `count by (cluster, le) (count_over_time(rt_bucket{job="web"}[3900s]))`
  expect web.scrapes_query("x", 7m) == `rt_bucket{job="web",cluster="x"}[420s]`
  expect web.last_hour_query("x") == `last_over_time(rt_bucket{job="web",cluster="x"}[1h])`
}

test "the braces are optional" {
  plain = schema(each("rt", `rt{}`), "site")
  expect plain.catalog_query(65m) == "count by (site, le) (count_over_time(rt_bucket[3900s]))"
  expect plain.scrapes_query("x", 7m) == `rt_bucket{site="x"}[420s]`
}

test "the cluster's matcher follows just one comma, or none if it's the first" {
  (metric, query) = each(
    (`rt{ }`, `rt_bucket{ cluster="x"}[1s]`),
    (`rt{job="web",}`, `rt_bucket{job="web",cluster="x"}[1s]`),
    (`rt{job="web", }`, `rt_bucket{job="web", cluster="x"}[1s]`),
    (`rt{path=~"/{a,b},"}`, `rt_bucket{path=~"/{a,b},",cluster="x"}[1s]`),
  )
  expect schema(metric).scrapes_query("x", 1s) == query
}

test "a cluster's name is escaped" {
  (name, written) = each(
    (`a"b\c`, `a\"b\\c`),
    ("a\nb\u{1}", `a\nb\u0001`),
    ("eu/z\u{fc}rich \u{1f3d4}", "eu/z\u{fc}rich \u{1f3d4}"),
  )
  expect schema("rt", "site").scrapes_query(name, 7m) == `rt_bucket{site="` + written + `"}[420s]`
}

test whole_seconds {
  420s       => "420s"
  420s + 1us => "421s"
  24h        => "86400s"
}

test "a metric has to have a classic name, and any braces have to end it" {
  expect Metric.read(each("rt", "_", ":", "job:rt_9", `RT{a="}"}`)) is not none
  expect Metric.read(
    each("", "9rt", "sum(rt)", "r-t", "r.t", "r t", "\u{e9}", `{a="b"}`, `rt{a="b"`, `rt{}[5m]`)
  ) is none
}

test "a cluster label has to be a classic label other than le" {
  expect Label.of(each("cluster", "_", "Site_2", "LE")) is not none
  expect Label.of(each("", "le", "2site", "data-center", "a:b", "a,b", "\u{e9}")) is none
}
