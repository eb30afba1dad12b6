// What can be asked of the two monitors once their catalogs are known. remote.stet makes the calls.
import ./cover { Group, Monitor, Part }

pub type Answer = answered(Part) | failed(reason: Text)

pub port Monitors {
  // Returns an answer for each group, in the same order.
  histograms(groups: [Group]) within forever -> List<Answer>

  // The same, for clusters that aren't counted yet. A monitor stops early if it has overdue ones.
  histograms_to_count(groups: [Group]) within forever -> Progress
}

// A group has no answer if it wasn't asked for. `overdue` has those that became so in this round.
pub data Progress { answers: List<Answer?>, overdue: List<Overdue> = [] }

// A cluster that should be asked for by itself on this monitor, because a group of it has timed out
// there and half of the monitor's time has gone.
pub data Overdue { monitor: Monitor, cluster: Text }
