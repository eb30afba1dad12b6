// Keeps groups that hang from using up a monitor's time while the fleet is being counted, since
// their clusters would then be named as silent without having been asked for. These rules say when
// a call is hurried and when a cluster is overdue. counting.stet asks for the overdue ones.
import ./cover { Group, Monitor }
import ./monitors { Answer, Overdue }

// Whether the group's tries have to share one timeout, to leave time for its clusters.
//
// Two tries that hang take two timeouts and the wait between them. The half timeout on top is a
// margin for that wait, and for starting the clusters' own calls. With one timeout or less, the
// first try would take all the time anyway, so hurrying would gain nothing.
pub fn is_hurried(group: Group, time_left: Duration, timeout: Duration) -> Bool {
  timeout < time_left < timeout * 2 + timeout / 2 and not group.is_own_histogram()
}

// A call has hung if it took a whole timeout and then failed. A cluster's own histogram makes
// nothing overdue, since there's no smaller one to turn to.
pub fn note_if_hung(group: Group, answer: Answer, took: Duration, timeout: Duration) {
  if answer is :failed(_) and took >= timeout and not group.is_own_histogram() { Hung.add(group) }
}

// Until half time, a group that hangs is made up from other groups, which takes fewer calls.
pub fn has_overdue(monitor: Monitor, time_left: Duration, time_limit: Duration) -> Bool {
  time_left <= time_limit / 2 and Hung.has_any(monitor)
}

// Returns the monitor's overdue clusters and forgets them, so that its calls can go on.
pub fn take_overdue(monitor: Monitor, time_left: Duration, time_limit: Duration) -> List<Overdue> {
  if not has_overdue(monitor, time_left, time_limit) { return [] }
  Hung.take_all(monitor).map(cluster => Overdue { monitor, cluster })
}

// The clusters whose groups have hung on each monitor, until they're taken as overdue. It's a port
// because the calls of a round run side by side, and each has to see what the others have added.
shared port Hung = HungClusters { add, has_any, take_all }

default Hung = HungClusters {}

type HungClusters { by_monitor: Map<Monitor, Set<Text>> = Map() }

fn HungClusters.add(edit self, group: Group) {
  @by_monitor.get_or_insert(group.monitor, Set()).add_all(group.clusters)
}

fn HungClusters.has_any(self, monitor: Monitor) -> Bool { @by_monitor.has(monitor) }

fn HungClusters.take_all(edit self, monitor: Monitor) -> Set<Text> {
  @by_monitor.swap_remove(monitor) else Set()
}
