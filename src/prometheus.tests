import ./promql { Metric }
import ./samples { names, part }

const window = Window { start: Moment.from_seconds(1000), end: Moment.from_seconds(1300) }
const site = web.site("https://monitor.example")

fn schema() -> Schema {
  Schema { metric: Metric.read(`rt{job="web"}`) else panic("it's valid"), cluster_label: "cluster" }
}

fn success(result_type: Str, results: [Str]) -> Text {
  `{"status":"success","data":{"resultType":"`
    + result_type
    + `","result":[`
    + results.join(",")
    + "]\}\}"
}

// The query and the time of each call.
fn queries(http: web.FakeHttp) -> List<Text> {
  http.sent.map(call => {
    sent = call.url.strip_prefix("https://monitor.example/api/v1/query?query=")
      else panic("it's a query")
    sent.percent_decode() else panic("it's encoded")
  })
}

// ## The catalog

fn good_catalog() -> Text {
  success("vector", [
    `{"metric":{"cluster":"y","le":"+Inf"},"value":[1300,"3"]}`,
    `{"metric":{"cluster":"X","le":"10"},"value":[1300,"3"]}`,
    `{"metric":{"cluster":"X","le":"+Inf"},"value":[1300,"3"]}`,
    `{"metric":{"cluster":"X","le":"2.0"},"value":[1300,"3"]}`,
    `{"metric":{"cluster":"X","le":"2"},"value":[1300,"3"]}`,
  ])
}

fn read_catalog(body: Str) -> List<Group> {
  var http = web.FakeHttp { replies: [web.reply(200, body)] }
  with Http = edit http { catalog(web.Client { site }, schema(), :b, window) }
}

test "a catalog gives each cluster by name, with its edges in order" {
  expect read_catalog(good_catalog()) == [
    Group { monitor: :b, name: "X", clusters: names("x"), edges: [2_000_000, 10_000_000] },
    Group { monitor: :b, name: "y", clusters: names("y"), edges: [] },
  ]
}

test "the catalog is asked for at the window's end, and spans it and an hour" {
  (extra, span_and_time) = each((0s, "[3900s]))&time=1300"), (250ms, "[3901s]))&time=1300.25"))
  var http = web.FakeHttp { replies: [web.reply(200, good_catalog())] }
  with Http = edit http {
    _ = catalog(web.Client { site }, schema(), :a, Window { ..window, end: window.end + extra })
  }

  expect queries(http)
    == [`count by (cluster, le) (count_over_time(rt_bucket{job="web"}` + span_and_time]
}

test "an empty list of warnings, or a note, does no harm" {
  extra = each(`"warnings":[]`, `"warnings":null`, `"infos":["a note"]`)
  expect read_catalog(good_catalog().replace(`"data"`, extra + `,"data"`)).size == 2
}

table BadCatalog | good: Str        | bad: Str                        | reason: Str {
  failed         | `"success"`      | `"error"`                       | "isn't a success"
  warned         | `"data"`         | `"warnings":["partial"],"data"` | "has warnings"
  no_data        | `"data"`         | `"other"`                       | "no vector"
  other_type     | "vector"         | "matrix"                        | "no vector"
  empty          | `"result":[`     | `"result":[],"other":[`         | "it lists no clusters"
  no_cluster     | `"cluster":"y",` | ""                              | "no cluster label"
  blank_cluster  | `"y"`            | `" "`                           | "no cluster label"
  two_spellings  | `"y"`            | `"x"`                           | "it lists x twice"
  no_edge        | `,"le":"10"`     | ""                              | "no le label"
  negative_edge  | `"10"`           | `"-10"`                         | "a bucket edge"
}

test "a catalog that makes no sense is refused" {
  case = each(BadCatalog.all)
  _ = read_catalog(good_catalog().replace(case.good, case.bad)) catch e {
    expect e.reason.contains(case.reason)
    return
  }

  panic("it was accepted")
}

// ## A cluster's histogram

const x = Group { monitor: :a, name: "x", clusters: names("x"), edges: [1, 2] }

const steady: List<Text> = [
  `{"metric":{"cluster":"x","i":"p","le":"+Inf"},"values":[[990.25,"60"],[1290.25,"1.6e2"]]}`,
  `{"metric":{"le":"0.1","i":"p","cluster":"x"},"values":[[990.25,"50"],[1290.25,"145"]]}`,
]

// It begins with too many requests to be taken for new without asking.
const newcomer: List<Text> = [
  `{"metric":{"__name__":"rt_bucket","cluster":"x","i":"q","le":"0.1"},"values":[[1200,"1000"],[1260,"2001"]]}`,
  `{"metric":{"__name__":"rt_bucket","cluster":"x","i":"q","le":"+Inf"},"values":[[1200,"1002"],[1260,"2003"]]}`,
]

fn matrix(series: [Text]) -> Text { success("matrix", [series.join(",")]) }

fn replying(bodies: [Str]) -> web.FakeHttp {
  web.FakeHttp { replies: bodies.map(body => web.reply(200, body)) }
}

fn read_histogram(edit http: web.FakeHttp) -> Histogram {
  with Http = edit http { histogram_of(() => web.Client { site }, schema(), x, window) }
}

fn refusal(bodies: [Str]) -> Text {
  var http = replying(bodies)
  _ = read_histogram(edit http) catch e { return e.reason }
  ""
}

test "a cluster with no new source takes one call, and has the edges that its scrapes had" {
  var http = replying([matrix(steady)])
  expect Frozen.of(read_histogram(edit http)) == part("x", [100_000], [95, 5])
  expect queries(http) == [`rt_bucket{job="web",cluster="x"}[420s]&time=1300`]
}

test "a source that begins inside the window is counted if the hour before lacks it" {
  earlier = `{"metric":{"cluster":"x","i":"p","le":"+Inf"},"value":[1000,"60"]}`
  var http = replying([matrix(steady + newcomer), success("vector", [earlier])])
  expect read_histogram(edit http).buckets == part("x", [100_000], [2096, 7]).buckets
  expect queries(http)[1..] == [`last_over_time(rt_bucket{job="web",cluster="x"}[1h])&time=1000`]
}

test "there's no answer if the hour before has that source, with any edge" {
  name = each("", `"__name__":"rt_bucket",`)
  earlier = `{"metric":{"i":"q",` + name + `"cluster":"x","le":"7"},"value":[1000,"0"]}`
  expect refusal([matrix(steady + newcomer), success("vector", [earlier])])
    .contains("can't be placed")
}

test "there's no answer if the hour before can't be read" {
  reply = each(
    Text(`{"status":"error"}`),
    success("matrix", []),
    success("vector", []).replace(`"data"`, `"warnings":["partial"],"data"`),
  )
  expect refusal([matrix(steady + newcomer), reply]).contains("the hour before is unknown")
}

test "the hour before isn't asked about if there's no answer anyway" {
  var http = replying([matrix(steady + newcomer[..1])])
  expect read_histogram(edit http) fails Unusable { .. }
  expect http.sent.size == 1
}

table BadScrapes | good: Str     | bad: Str                        | reason: Str {
  warned         | `"data"`      | `"warnings":["partial"],"data"` | "has warnings"
  other_type     | "matrix"      | "vector"                        | "no matrix"
  stranger       | `"x"`         | `"y"`                           | "another cluster"
  no_edge        | `"le":"0.1",` | ""                              | "no le label"
  fraction       | `"145"`       | `"145.5"`                       | "whole number"
  not_a_number   | `"145"`       | `"NaN"`                         | "whole number"
  endless_total  | `"1.6e2"`     | `"+Inf"`                        | "whole number"
  too_large      | `"1.6e2"`     | `"1e19"`                        | "whole number"
  far_future     | "1290.25"     | "1e15"                          | "out of range"
}

test "scrapes that make no sense are refused" {
  case = each(BadScrapes.all)
  expect refusal([matrix(steady).replace(case.good, case.bad)]).contains(case.reason)
}
