// Short ways to write a fleet for the fake monitors to serve. Its edges are whole milliseconds.
import ./cover { Group, Monitor }
import ./fleet { Fleet }
import ./histogram { Edges }
import ./samples { names }

pub type Few = Int where 0 <= it <= 3

// The clusters are separated by spaces.
pub fn offer(monitor: Monitor, name: Str, clusters: Str, millis: [Int]) -> Group {
  Group {
    monitor,
    name,
    clusters: names(clusters),
    edges: Edges(millis.map(ms => histogram.Micros(ms * 1000))),
  }
}

// The fast ones take 50 ms.
pub fn requests(fast: Size, slow: Size, slow_ms: Int) -> List<Int> {
  List.filled(fast, 50_000) + List.filled(slow, slow_ms * 1000)
}

pub const one_fast: List<Int> = requests(1, 0, 0)

// There are 1,000, and 5 are over 250 ms.
pub const five_slow: List<Int> = requests(995, 5, 450)

// These are c01 to c12, or c0001 to c1200.
pub fn numbered(size: Size) -> List<Text> {
  List.filled_by(size, i => "c{(i + 1).zero_pad(max("{size}".size, 2))}")
}

// A cluster with no requests and no mishaps.
pub const idle = "idle"

// A monitor that would have an empty catalog gets the idle cluster, so that there can be a verdict.
pub fn on_both_monitors(take fleet: Fleet) -> Fleet {
  unused = Monitor.all.filter(monitor => fleet.groups.all(group => group.monitor != monitor))
  fleet.groups.extend(unused.map(monitor => offer(monitor, idle, idle, [])))
  fleet
}

// Of these 400 requests, the four slowest took 450 ms, and the next took 220 ms, which is the p99.
pub fn sample_fleet() -> Fleet {
  Fleet {
    times: Map.of_pairs([
      ("ams", requests(97, 3, 450)),
      ("fra", requests(90, 10, 220)),
      ("iad", requests(99, 1, 450)),
      ("sfo", requests(100, 0, 0)),
    ]),
    groups: [
      offer(:a, "ams", "ams", [100, 200, 300, 500]),
      offer(:a, "fra", "fra", [100, 200, 300, 500]),
      offer(:a, "iad", "iad", [100, 200, 300, 500]),
      offer(:a, "east & west", "ams fra iad", [100, 500]),
      offer(:b, "fra", "fra", [150, 210, 250, 400]),
      offer(:b, "iad", "iad", [150, 210, 250, 400]),
      offer(:b, "sfo", "sfo", [150, 210, 250, 400]),
      offer(:b, "america", "iad sfo", [150, 400]),
    ],
  }
}

pub fn one_cluster(times: [Int], millis: [Int]) -> Fleet {
  on_both_monitors(Fleet {
    times: Map.of_pairs([("ams", copy times)]),
    groups: [offer(:a, "ams", "ams", millis)],
  })
}

// Each monitor lists these clusters, and has no groups. They all have the same edges and requests.
pub fn ungrouped(
  on_a: [Text],
  on_b: [Text],
  millis: [Int] = [100, 250],
  times: [Int] = five_slow,
) -> Fleet {
  on_both_monitors(Fleet {
    times: Map.of(on_a + on_b, cluster => (cluster, copy times)),
    groups: on_a.map(name => offer(:a, name, name, millis))
      + on_b.map(name => offer(:b, name, name, millis)),
  })
}
