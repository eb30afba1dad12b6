// A fleet whose real response times are known, and two monitors that watch it.
import ./cover { Cover, Group, Histogram, Monitor }
import ./histogram { Count, Edges, Micros }
import ./monitors { Answer, Monitors, Progress }
import ./samples { names }

// What a histogram gets wrong about the requests that took at least some time, or just that time.
pub type Flaw =
  | loses_from(Tick)
  | mistimes_from(Tick, recorded: Tick)
  | mistimes(Tick, recorded: Tick)

pub shared data Fleet {
  times: Map<Text, List<Int>>,
  groups: List<Group>,
  // The labels of the groups whose calls fail.
  broken: Set<Text> = Set(),
  // Clusters that didn't report to a monitor, which leaves them out of its histograms.
  absent: Set<(Monitor, Text)> = Set(),
  // The histograms that are wrong, by their groups' labels.
  flaws: Map<Text, Flaw> = Map(),
  // What a monitor gets wrong about a cluster, in all its histograms.
  lapses: Map<(Monitor, Text), Flaw> = Map(),
  // How many calls each monitor has time for, if that's limited. Any later ones fail.
  calls_left: Map<Monitor, Int> = Map(),
  asked: List<Text> = [],
}

pub Fleet is Monitors {
  fn histograms(edit self, groups: [Group]) -> Monitors.histograms {
    :ok(groups.map(group => @call(group)))
  }

  fn histograms_to_count(edit self, groups: [Group]) -> Monitors.histograms_to_count {
    :ok(Progress { answers: groups.map(group => some(@call(group))) })
  }
}

fn Fleet.call(edit self, group: Group) -> Answer {
  expect not @asked.has(group.label())  // Nothing is asked for twice.
  if edit @calls_left.get(group.monitor) is some(left) {
    if left == 0 { return :failed("no time") }
    left -= 1
  }

  @asked.push(group.label())
  @answer(group)
}

pub fn Fleet.answer(self, group: Group) -> Answer {
  clusters = group.clusters.filter(cluster => not @absent.has((group.monitor, cluster)))
  if @broken.has(group.label()) or clusters.is_empty() { return :failed("broken") }

  var counts = List.filled(group.edges.size + 1, Count(0))
  seen = clusters.keys().flat_map(cluster => @times_seen_by(group.monitor, cluster))
  for time in seen.filter_map(real => recorded(real, @flaws.get(group.label()))) {
    counts[group.edges.count(edge => edge < time)] += 1
  }

  buckets = histogram.buckets_of(group.edges, counts) else panic("the sizes match")
  :answered(Frozen.of(Histogram { group: Group { ..group, clusters }, buckets }))
}

fn Fleet.times_seen_by(self, monitor: Monitor, cluster: Text) -> List<Int> {
  (@times.get(cluster) else []).filter_map(real => recorded(real, @lapses.get((monitor, cluster))))
}

fn recorded(time: Int, flaw: Flaw?) -> Int? {
  match flaw {
    some(:loses_from(start)) if time >= start => none
    some(:mistimes_from(start, instead)) if time >= start => instead
    some(:mistimes(real, instead)) if time == real => instead
    else => time
  }
}

// Gives the flaws to the groups in turn, and starts over if there are more groups.
pub fn Fleet.with_flaws(self, flaws: [Flaw?]) -> Fleet {
  var flawed = copy self
  for i, offered in @groups {
    if not flaws.is_empty() and flaws[i % flaws.size] is some(flaw) {
      flawed.flaws[offered.label()] = flaw
    }
  }

  flawed
}

// The cluster's own histogram, if the monitor lists it.
pub fn Fleet.own(self, monitor: Monitor, cluster: Str) -> Group? {
  @groups.first_where(offered => offered.monitor == monitor and offered.name == cluster)
}

pub fn Fleet.clusters(self) -> List<Text> {
  Set.of(@groups.flat_map(offered => offered.clusters.keys())).keys()
}

pub fn Fleet.shared_clusters(self) -> List<Text> {
  @clusters().filter(cluster => Monitor.all.all(monitor => @own(monitor, cluster) is not none))
}

// Gives the monitor these lapses for the shared clusters in turn, as far as they go.
pub fn Fleet.with_lapses(self, monitor: Monitor, lapses: [Flaw?]) -> Fleet {
  var flawed = copy self
  for i, cluster in @shared_clusters() {
    if lapses.get(i) is some(some(lapse)) { flawed.lapses[(monitor, cluster)] = lapse }
  }

  flawed
}

fn opposite(monitor: Monitor) -> Monitor {
  if monitor is :a { :b } else { :a }
}

// The same fleet, with the monitors named in the other order.
pub fn Fleet.swapped(self) -> Fleet {
  var swapped = Fleet { times: @times, groups: [] }
  for offered in @groups.sorted_by(offered => Int(opposite(offered.monitor))) {
    renamed = Group { ..offered, monitor: opposite(offered.monitor) }
    if @broken.has(offered.label()) { swapped.broken.add(renamed.label()) }
    if @flaws.get(offered.label()) is some(flaw) { swapped.flaws[renamed.label()] = flaw }
    swapped.groups.push(renamed)
  }

  for (monitor, cluster) in @absent { swapped.absent.add((opposite(monitor), cluster)) }
  for (monitor, cluster), lapse in @lapses { swapped.lapses[(opposite(monitor), cluster)] = lapse }
  swapped
}

pub fn Fleet.times_of(self, clusters: Set<Text>) -> List<Int> {
  clusters.keys().flat_map(cluster => @times.get(cluster) else [])
}

// A group is named by its clusters, which are separated by spaces.
pub fn group(monitor: Monitor, clusters: Str, edges: Edges = []) -> Group {
  Group { monitor, name: clusters, clusters: names(clusters), edges }
}

pub fn labels(cover: Cover) -> List<Text> { cover.parts.map(part => part.group.label()) }

// ## Generated fleets
// They have few clusters and few times, so that groups overlap and requests land on edges.

pub type Tick = Int where 0 <= it <= 15
type ClusterNumber = Int where 0 <= it < 6
type ClusterBits = Int where 0 <= it < 64
type EdgeBits = Int where 0 <= it < 1 << 15
type Health = good | also_good | still_good | broken | absent

data ClusterSketch { edges: EdgeBits, health: Health }
data GroupSketch { clusters: ClusterBits, edges: EdgeBits, health: Health }

data MonitorSketch { lacks: ClusterBits, clusters: [ClusterSketch; 6], groups: List<GroupSketch> }

pub data Sketch { requests: List<(ClusterNumber, Tick)>, a: MonitorSketch, b: MonitorSketch }

pub fn Sketch.fleet(self, is_healthy: Bool) -> Fleet {
  var fleet = Fleet { times: Map(), groups: [] }
  for (cluster, time) in @requests { fleet.times.get_or_insert("c{cluster}", []).push(time) }
  fleet.add_monitor(:a, @a)
  fleet.add_monitor(:b, @b)
  if is_healthy { Fleet { times: fleet.times, groups: fleet.groups } } else { fleet }
}

fn Fleet.add_monitor(edit self, monitor: Monitor, sketch: MonitorSketch) {
  // Each monitor lacks at most the last three clusters, so that most are on both.
  known = 63 & ~(sketch.lacks & 0b111000)
  for number in set_bits(known) {
    cluster = sketch.clusters[number]
    @add_group(monitor, "c{number}", 1 << number, cluster.edges, cluster.health)
    if cluster.health is :absent { @absent.add((monitor, "c{number}")) }
  }

  for i, entry in sketch.groups {
    @add_group(monitor, "g{i}", entry.clusters & known, entry.edges, entry.health)
  }
}

fn Fleet.add_group(
  edit self,
  monitor: Monitor,
  name: Str,
  members: Int,
  edges: Int,
  health: Health,
) {
  if members == 0 { return }
  clusters = Set.of(set_bits(members).map(number => "c{number}"))
  added = Group { monitor, name, clusters, edges: set_bits(edges).map(edge => Micros(edge)) }
  if health is :broken { @broken.add(added.label()) }
  @groups.push(added)
}

pub fn set_bits(bits: Int) -> List<Int> {
  List.filled_by(16, i => Int(i)).filter(i => ((bits >> i) & 1) == 1)
}
