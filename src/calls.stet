// What the calls to both kinds of monitor have in common. api.stet and prometheus.stet make them.
import json { Json }
import unicode
import web

// The time that every call asks about. By api.stet's calls, it has the requests that finished from
// `start` until just before `end`. A Prometheus span is the other way around: it leaves out the
// rise to a scrape at `start`, and includes the rise to one at `end`.
pub data Window { start: Moment, end: Moment }

// Why a call gave nothing that can be used.
pub data Unusable { reason: Text }

pub type Name = Text where not unicode.trim(it).is_empty(), "can't be blank"

pub fn get<T: Json + Owned>(client: web.Client, path: Url) -> T {
  client.get_json<T>(path) catch e { fail Unusable { reason: e.operator_message() } }
}

// The monitors may spell a name in different cases, and that mustn't make two clusters of one.
pub fn cluster_set(names: [Name]) -> Set<Text> {
  claim if succeeds { result.size == names.size }

  var clusters = Set<Text>()
  for name in names {
    if not clusters.add(unicode.name_key(name)) {
      fail Unusable { reason: "it lists {name} twice" }
    }
  }

  clusters
}
