// The two real monitors, which are asked side by side.
import tasks
import web
import ./api
import ./calls { Unusable, Window }
import ./cover { Group, Monitor }
import ./hanging
import ./monitors { Answer, Monitors, Overdue, Progress }
import ./prometheus
import ./promql { Schema }

const max_calls_at_once = 16  // for each monitor

pub data Timeouts { per_attempt: Duration, per_monitor: Duration }

// How to reach one monitor. It has a schema if it's a Prometheus server.
pub data Endpoint { url: Url, token: web.Auth?, schema: Schema? }

// Each monitor has its own time, so one that hangs can't use up the other's.
type Link {
  monitor: Monitor,
  site: web.Site,
  token: web.Auth?,
  schema: Schema?,
  window: Window,
  timeout: Duration,
  time_limit: Duration,
  time_left: Duration,
}

pub type Remote { a: Link, b: Link, is_one_server: Bool }
  claim @a.monitor is :a and @b.monitor is :b

pub data MissingCatalog { monitor: Monitor, reason: Text }
pub data Catalogs { groups: List<Group> = [], missing: List<MissingCatalog> = [] }

pub fn Remote.new(a: Endpoint, b: Endpoint, window: Window, timeouts: Timeouts) -> Remote {
  Remote {
    a: link_to(:a, a, window, timeouts),
    b: link_to(:b, b, window, timeouts),
    is_one_server: a.url == b.url,
  }
}

fn link_to(monitor: Monitor, endpoint: Endpoint, window: Window, timeouts: Timeouts) -> Link {
  Link {
    monitor,
    site: web.site(endpoint.url),
    token: endpoint.token,
    schema: endpoint.schema,
    window,
    timeout: timeouts.per_attempt,
    time_limit: timeouts.per_monitor,
    time_left: timeouts.per_monitor,
  }
}

// ## Catalogs

// The monitor has added a cluster to the fleet, or else it's known that some may be left out.
spec fn Catalogs.accounts_for(self, monitor: Monitor) -> Bool {
  @groups.any(group => group.monitor == monitor and not group.clusters.is_empty())
    or @missing.any(catalog => catalog.monitor == monitor)
}

pub fn Remote.catalogs(self) -> Catalogs {
  claim every monitor: Monitor { result.accounts_for(monitor) }

  (a, b) = tasks.all(() => @a.catalog(), () => @b.catalog())
  Catalogs { groups: a.groups + b.groups, missing: a.missing + b.missing }
}

fn Link.catalog(self) -> Catalogs {
  claim result.accounts_for(@monitor)

  client = @usual_client(@time_left)
  groups = match @schema {
    some(schema) => prometheus.catalog(client, schema, @monitor, @window)
    none => api.catalog(client, @monitor)
  } catch e {
    return Catalogs { missing: [MissingCatalog { monitor: @monitor, reason: e.reason }] }
  }

  Catalogs { groups }
}

// ## Rounds of calls for histograms

pub Remote is Monitors {
  fn histograms(edit self, groups: [Group]) -> Monitors.histograms {
    :ok(@ask(groups, Link.answer))
  }

  fn histograms_to_count(edit self, groups: [Group]) -> Monitors.histograms_to_count {
    answers = @ask(groups, Link.answer_to_count)
    :ok(Progress { answers, overdue: @a.take_overdue() + @b.take_overdue() })
  }
}

fn Link.take_overdue(self) -> List<Overdue> {
  hanging.take_overdue(@monitor, @time_left, @time_limit)
}

// Returns what `call` gives for each group, in the same order. `call` is passed the group's link,
// and the moment when that monitor's time will be up.
fn Remote.ask<T: Copy + Owned>(
  edit self,
  groups: [Group],
  call: concurrent fn(Link, Group, MonotonicTime) -> T,
) -> List<T> {
  // One server that stands for both monitors mustn't get twice the calls at once.
  (a, b) = if @is_one_server {
    (@a.ask(groups, call), @b.ask(groups, call))
  } else {
    tasks.all(() => @a.ask(groups, call), () => @b.ask(groups, call))
  }

  @a.time_left -= a.waited
  @b.time_left -= b.waited
  (a.answers + b.answers).sorted_by(entry => entry.0).map(entry => entry.1)
}

// Each answer comes with its group's position.
data Round<T> { answers: List<(Size, T)>, waited: Duration }

// Makes the calls for the groups that are this monitor's.
fn Link.ask<T: Copy + Owned>(
  self,
  groups: [Group],
  call: concurrent fn(Link, Group, MonotonicTime) -> T,
) -> Round<T> {
  started = Clock.monotonic()
  deadline = started + @time_left
  own = List.filled_by(groups.size, i => Size(i)).filter(i => groups[i].monitor == @monitor)
  answers = tasks.map(own, max_tasks: max_calls_at_once, position => {
    (position, call(self, groups[position], deadline))
  })

  Round { answers, waited: Clock.monotonic() - started }
}

// ## One call

// Starts no call once the monitor's time is up.
fn Link.answer(self, group: Group, deadline: MonotonicTime) -> Answer {
  @fetch(group, () => {
    time_left = deadline - Clock.monotonic()
    if time_left <= 0s {
      fail Unusable { reason: "not asked, since --time-limit had passed" }
    }

    @usual_client(time_left)
  })
}

// Starts no call while a cluster is overdue, so that the time can go to that one first.
fn Link.answer_to_count(self, group: Group, deadline: MonotonicTime) -> Answer? {
  started = Clock.monotonic()
  time_left = deadline - started
  if hanging.has_overdue(@monitor, time_left, @time_limit) { return none }

  answer = if hanging.is_hurried(group, time_left, @timeout) {
    @fetch(group, () => @hurried_client())
  } else {
    @answer(group, deadline)
  }

  hanging.note_if_hung(group, answer, took: Clock.monotonic() - started, timeout: @timeout)
  answer
}

fn Link.fetch(self, group: Group, next_client: fn() -> web.Client fails Unusable) -> Answer {
  found = match @schema {
    some(schema) => prometheus.histogram_of(next_client, schema, group, @window)
    none => api.histogram_of(next_client(), group, @window)
  } catch e {
    return :failed(e.reason)
  }

  :answered(Frozen.of(found))
}

// A call that starts just in time still gets a whole try, but no wait or retry goes beyond that.
fn Link.usual_client(self, time_left: Duration) -> web.Client {
  @client(for_all_tries: time_left + @timeout)
}

// Its tries share one timeout, so it tries again after a quick failure but not after a timeout.
fn Link.hurried_client(self) -> web.Client { @client(for_all_tries: @timeout) }

fn Link.client(self, for_all_tries: Duration) -> web.Client {
  // A budget would stop the second tries partway through a large fleet. The load is limited anyway.
  retry = web.Retry { max_attempts: 2, time_limit: for_all_tries, budget: false }
  web.Client { site: @site, auth: @token, timeout: @timeout, retry }
}
