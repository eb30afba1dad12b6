// The two real monitors, which are asked side by side.
import tasks
import web
import ./api { Unusable, Window }
import ./cover { Group, Monitor }
import ./prometheus
import ./promql { Schema }
import ./survey { Answer, Monitors }

const max_calls_at_once = 16  // for each monitor

pub data Timeouts { per_attempt: Duration, per_monitor: Duration }

// How to reach one monitor. It has a schema if it's a Prometheus server.
pub data Endpoint { url: Url, token: web.Auth?, schema: Schema? }

// Each monitor has its own time, so one that hangs can't use up the other's.
type Link {
  monitor: Monitor,
  site: web.Site,
  token: web.Auth?,
  schema: Schema?,
  timeout: Duration,
  time_left: Duration,
}

pub type Remote { a: Link, b: Link, window: Window, is_one_server: Bool }
  claim @a.monitor is :a and @b.monitor is :b

pub data MissingCatalog { monitor: Monitor, reason: Text }
pub data Catalogs { groups: List<Group> = [], missing: List<MissingCatalog> = [] }

pub fn Remote.new(a: Endpoint, b: Endpoint, window: Window, timeouts: Timeouts) -> Remote {
  Remote {
    a: link_to(:a, a, timeouts),
    b: link_to(:b, b, timeouts),
    window,
    is_one_server: a.url == b.url,
  }
}

fn link_to(monitor: Monitor, endpoint: Endpoint, timeouts: Timeouts) -> Link {
  Link {
    monitor,
    site: web.site(endpoint.url),
    token: endpoint.token,
    schema: endpoint.schema,
    timeout: timeouts.per_attempt,
    time_left: timeouts.per_monitor,
  }
}

// A call that starts just in time still gets a whole attempt, but no wait or retry goes beyond
// that.
fn Link.client(self, time_left: Duration) -> web.Client {
  // A budget would stop the second tries partway through a large fleet. The load is limited anyway.
  retry = web.Retry { max_attempts: 2, time_limit: time_left + @timeout, budget: false }
  web.Client { site: @site, auth: @token, timeout: @timeout, retry }
}

// The monitor has added a cluster to the fleet, or else it's known that some may be left out.
spec fn Catalogs.accounts_for(self, monitor: Monitor) -> Bool {
  @groups.any(group => group.monitor == monitor and not group.clusters.is_empty())
    or @missing.any(catalog => catalog.monitor == monitor)
}

pub fn Remote.catalogs(self) -> Catalogs {
  claim every monitor: Monitor { result.accounts_for(monitor) }

  (a, b) = tasks.all(() => @a.catalog(@window), () => @b.catalog(@window))
  Catalogs { groups: a.groups + b.groups, missing: a.missing + b.missing }
}

fn Link.catalog(self, window: Window) -> Catalogs {
  claim result.accounts_for(@monitor)

  client = @client(@time_left)
  groups = match @schema {
    some(schema) => prometheus.catalog(client, schema, @monitor, window)
    none => api.catalog(client, @monitor)
  } catch e {
    return Catalogs { missing: [MissingCatalog { monitor: @monitor, reason: e.reason }] }
  }

  Catalogs { groups }
}

pub Remote is Monitors {
  fn histograms(edit self, groups: [Group]) -> Monitors.histograms {
    // One server that stands for both monitors mustn't get twice the calls at once.
    (a, b) = if @is_one_server {
      (@a.ask(groups, @window), @b.ask(groups, @window))
    } else {
      tasks.all(() => @a.ask(groups, @window), () => @b.ask(groups, @window))
    }

    @a.time_left -= a.waited
    @b.time_left -= b.waited
    :ok((a.answers + b.answers).sorted_by(entry => entry.0).map(entry => entry.1))
  }
}

// Each answer comes with its group's position.
data Round { answers: List<(Size, Answer)>, waited: Duration }

// Asks for the groups that are this monitor's, and starts no call once its time is up.
fn Link.ask(self, groups: [Group], window: Window) -> Round {
  started = Clock.monotonic()
  own = List.filled_by(groups.size, i => Size(i)).filter(i => groups[i].monitor == @monitor)
  answers = tasks.map(own, max_tasks: max_calls_at_once, position => {
    (position, @answer(groups[position], window, deadline: started + @time_left))
  })

  Round { answers, waited: Clock.monotonic() - started }
}

fn Link.answer(self, group: Group, window: Window, deadline: MonotonicTime) -> Answer {
  found = match @schema {
    some(schema) => prometheus.histogram_of(() => @client_until(deadline), schema, group, window)
    none => api.histogram_of(@client_until(deadline), group, window)
  } catch e {
    return :failed(e.reason)
  }

  :answered(Frozen.of(found))
}

fn Link.client_until(self, deadline: MonotonicTime) -> web.Client {
  time_left = deadline - Clock.monotonic()
  if time_left <= 0s {
    fail Unusable { reason: "not asked, since --time-limit had passed" }
  }

  @client(time_left)
}
