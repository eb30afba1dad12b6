import ./promql { Metric }
import ./samples { names }

const window = Window { start: Moment.from_seconds(1000), end: Moment.from_seconds(1300) }
const site = web.site("https://monitor.example")

fn schema() -> Schema {
  Schema { metric: Metric.read(`rt{job="web"}`) else panic("it's valid"), cluster_label: "cluster" }
}

fn success(result_type: Str, results: [Str]) -> Text {
  `{"status":"success","data":{"resultType":"`
    + result_type
    + `","result":[`
    + results.join(",")
    + "]\}\}"
}

// The query and the time of each call.
fn queries(http: web.FakeHttp) -> List<Text> {
  http.sent.map(call => {
    sent = call.url.strip_prefix("https://monitor.example/api/v1/query?query=")
      else panic("it's a query")
    sent.percent_decode() else panic("it's encoded")
  })
}

// ## The catalog

fn good_catalog() -> Text {
  success("vector", [
    `{"metric":{"cluster":"y","le":"+Inf"},"value":[1300,"3"]}`,
    `{"metric":{"cluster":"X","le":"10"},"value":[1300,"3"]}`,
    `{"metric":{"cluster":"X","le":"+Inf"},"value":[1300,"3"]}`,
    `{"metric":{"cluster":"X","le":"2.0"},"value":[1300,"3"]}`,
    `{"metric":{"cluster":"X","le":"2"},"value":[1300,"3"]}`,
  ])
}

fn read_catalog(body: Str) -> List<Group> {
  var http = web.FakeHttp { replies: [web.reply(200, body)] }
  with Http = edit http { catalog(web.Client { site }, schema(), :b, window) }
}

test "a catalog gives each cluster by name, with its edges in order" {
  expect read_catalog(good_catalog()) == [
    Group { monitor: :b, name: "X", clusters: names("x"), edges: [2_000_000, 10_000_000] },
    Group { monitor: :b, name: "y", clusters: names("y"), edges: [] },
  ]
}

test "the catalog is asked for at the window's end, and spans it and an hour" {
  (extra, span_and_time) = each((0s, "[3900s]))&time=1300"), (250ms, "[3901s]))&time=1300.25"))
  var http = web.FakeHttp { replies: [web.reply(200, good_catalog())] }
  with Http = edit http {
    _ = catalog(web.Client { site }, schema(), :a, Window { ..window, end: window.end + extra })
  }

  expect queries(http)
    == [`count by (cluster, le) (count_over_time(rt_bucket{job="web"}` + span_and_time]
}

test "an empty list of warnings, or a note, does no harm" {
  extra = each(`"warnings":[]`, `"warnings":null`, `"infos":["a note"]`)
  expect read_catalog(good_catalog().replace(`"data"`, extra + `,"data"`)).size == 2
}

table BadCatalog | good: Str        | bad: Str                        | reason: Str {
  failed         | `"success"`      | `"error"`                       | "isn't a success"
  warned         | `"data"`         | `"warnings":["partial"],"data"` | "has warnings"
  no_data        | `"data"`         | `"other"`                       | "no vector"
  other_type     | "vector"         | "matrix"                        | "no vector"
  empty          | `"result":[`     | `"result":[],"other":[`         | "it lists no clusters"
  no_cluster     | `"cluster":"y",` | ""                              | "no cluster label"
  blank_cluster  | `"y"`            | `" "`                           | "no cluster label"
  two_spellings  | `"y"`            | `"x"`                           | "it lists x twice"
  no_edge        | `,"le":"10"`     | ""                              | "no le label"
  negative_edge  | `"10"`           | `"-10"`                         | "a bucket edge"
}

test "a catalog that makes no sense is refused" {
  case = each(BadCatalog.all)
  _ = read_catalog(good_catalog().replace(case.good, case.bad)) catch e {
    expect e.reason.contains(case.reason)
    return
  }

  panic("it was accepted")
}
