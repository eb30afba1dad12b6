import ./samples { names, part }

const window = Window { start: Moment.epoch(), end: Moment.from_seconds(60) }
const europe = Group { monitor: :a, name: "x y", clusters: names("x y"), edges: [10_000] }

const good_catalog = `{"clusters":[{"name":"X","edges_ms":[0.5]},{"name":"y","edges_ms":[]}],`
  + `"groups":[{"name":"all","clusters":["x","Y"],"edges_ms":[10,20]}]}`

const good_histogram = `{"start":"1970-01-01T00:00:00Z","end":"1970-01-01T00:01:00Z",`
  + `"clusters":["x","y"],"edges_ms":[10,20],"counts":[1,2,3]}`

const site = web.site("https://monitor.example")

fn read_catalog(body: Str) -> List<Group> {
  var http = web.FakeHttp { replies: [web.reply(200, body)] }
  with Http = edit http { catalog(web.Client { site }, :b) }
}

fn read_histogram(body: Str, status: u16 = 200, group: Group = europe) -> Histogram {
  var http = web.FakeHttp { replies: [web.reply(status, body)] }
  with Http = edit http { histogram_of(web.Client { site }, group, window) }
}

test "a catalog gives each cluster and group, and clusters match in any case" {
  expect read_catalog(good_catalog) == [
    Group { monitor: :b, name: "X", clusters: names("x"), edges: [500] },
    Group { monitor: :b, name: "y", clusters: names("y"), edges: [] },
    Group { monitor: :b, name: "all", clusters: names("x y"), edges: [10_000, 20_000] },
  ]
}

// The accent is one character with its letter here.
const sao_paulo = "s\u{e3}o paulo"

fn clusters_named(names: [Text]) -> List<Set<Text>> {
  entries = names.map(name => ClusterEntry { name, edges_ms: [] })
  read_catalog(json.encode(CatalogBody { clusters: entries })).map(group => group.clusters)
}

test "names that differ in case, in spaces at either end or in an accent's encoding are one" {
  spelling = each(
    "S\u{c3}O Paulo",
    "  s\u{e3}o paulo",
    "s\u{e3}o paulo\t",
    "\u{a0}s\u{e3}o paulo\u{3000}",
    "sa\u{303}o paulo",
    " SA\u{303}O PAULO ",
  )
  expect clusters_named([spelling]) == [Set.of([Text(sao_paulo)])]
  expect clusters_named([sao_paulo, spelling]) fails Unusable { .. }

  // A histogram may spell it differently from its catalog, too.
  sent = good_histogram.replace(`"x","y"`, json.encode(Text(spelling)))
  group = Group { ..europe, clusters: Set.of([Text(sao_paulo)]) }
  expect read_histogram(sent, group: group).group.clusters == group.clusters
}

test "case is folded by Unicode's rules, which spell out a sharp s and a ligature" {
  expect clusters_named(["Gie\u{df}en", "\u{fb01}ji"]) == [names("giessen"), names("fiji")]
}

test "any other difference in a name makes two clusters" {
  other = each("sao paulo", "s\u{e1}o paulo", "s\u{e3}opaulo", "s\u{e3}o  paulo", "s\u{e3}o-paulo")
  expect clusters_named([sao_paulo, other]) == [Set.of([Text(sao_paulo)]), Set.of([Text(other)])]
}

test "an empty group is passed over" {
  expect read_catalog(good_catalog.replace(`["x","Y"]`, "[]")).size == 2
}

test "a catalog with no clusters is refused as that, whatever groups it has" {
  groups = each(
    "",
    `{"name":"all","clusters":[],"edges_ms":[]}`,
    `{"name":"all","clusters":["x"],"edges_ms":[]}`,
  )
  expect read_catalog(`{"clusters":[],"groups":[` + groups + "]\}") fails Unusable {
    reason: "it lists no clusters",
  }
}

table BadCatalog  | good: Str    | bad: Str     | reason: Str {
  same_cluster    | `"name":"y"` | `"name":"x"` | "it lists x twice"
  same_name       | `"all"`      | `"y"`        | "it lists y twice"
  unknown_cluster | `"Y"`        | `"z"`        | "a cluster that it doesn't list"
  blank_name      | `"all"`      | `" "`        | "can't be blank"
  falling_edges   | "[10,20]"    | "[20,10]"    | "don't rise"
  negative_edge   | "0.5"        | "-5"         | "out of range"
  too_fine_edge   | "0.5"        | "0.0005"     | "edges_ms"
}

test "a catalog that makes no sense is refused" {
  case = each(BadCatalog.all)
  _ = read_catalog(good_catalog.replace(case.good, case.bad)) catch e {
    expect e.reason.contains(case.reason)
    return
  }

  panic("it was accepted")
}

test "a histogram has the edges and clusters that the answer gave" {
  expect read_histogram(good_histogram).buckets == part("x y", [10_000, 20_000], [1, 2, 3]).buckets
  expect read_histogram(good_histogram.replace(`"x",`, "")).group.clusters == names("y")
}

table BadHistogram | good: Str  | bad: Str   | reason: Str {
  other_start      | "00:00:00" | "00:00:30" | "another time window"
  other_end        | "00:01:00" | "00:02:00" | "another time window"
  stranger         | `"y"`      | `"z"`      | "outside the group"
  counted_twice    | `"y"`      | `"X"`      | "it lists X twice"
  nobody           | `"x","y"`  | ""         | "no cluster reported"
  few_counts       | "1,2,3"    | "1,2"      | "one more count than edges"
  negative_count   | "1,2,3"    | "1,-2,3"   | "counts[1]"
  cut_off          | "3]\}"     | "3"        | "JSON"
}

test "a histogram that makes no sense is refused" {
  case = each(BadHistogram.all)
  _ = read_histogram(good_histogram.replace(case.good, case.bad)) catch e {
    expect e.reason.contains(case.reason)
    return
  }

  panic("it was accepted")
}

test "an error's body isn't taken for a histogram" {
  expect read_histogram(good_histogram, 500) fails Unusable { .. }
}

// JSON may end in spaces, so only its size is wrong with the result.
fn padded(body: Str, size: Size) -> Text { body + " ".repeat(size - body.size) }

test "a reply may have 16 MiB, and no more" {
  limit = 16 * 1024 * 1024
  expect read_catalog(padded(good_catalog, limit)) == read_catalog(good_catalog)
  expect read_histogram(padded(good_histogram, limit)) == read_histogram(good_histogram)
  expect read_catalog(padded(good_catalog, limit + 1)) fails Unusable { .. }
  expect read_histogram(padded(good_histogram, limit + 1)) fails Unusable { .. }
}
