// The two real monitors, which are asked side by side.
import tasks
import unicode
import web
import ./api { Unusable, Window }
import ./cover { Group, Monitor }
import ./prometheus
import ./promql { Schema }
import ./survey { Answer, Monitors, Progress }

const max_calls_at_once = 16  // for each monitor

pub data Timeouts { per_attempt: Duration, per_monitor: Duration }

// How to reach one monitor. It has a schema if it's a Prometheus server.
pub data Endpoint { url: Url, token: web.Auth?, schema: Schema? }

// Each monitor has its own time, so one that hangs can't use up the other's.
type Link {
  monitor: Monitor,
  site: web.Site,
  token: web.Auth?,
  schema: Schema?,
  timeout: Duration,
  time_left: Duration,
  half_time: Duration,
  // The clusters whose groups have timed out, until they're reported as overdue.
  hung: Set<Text> = Set(),
}

pub type Remote { a: Link, b: Link, window: Window, is_one_server: Bool }
  claim @a.monitor is :a and @b.monitor is :b

pub data MissingCatalog { monitor: Monitor, reason: Text }
pub data Catalogs { groups: List<Group> = [], missing: List<MissingCatalog> = [] }

pub fn Remote.new(a: Endpoint, b: Endpoint, window: Window, timeouts: Timeouts) -> Remote {
  Remote {
    a: link_to(:a, a, timeouts),
    b: link_to(:b, b, timeouts),
    window,
    is_one_server: a.url == b.url,
  }
}

fn link_to(monitor: Monitor, endpoint: Endpoint, timeouts: Timeouts) -> Link {
  Link {
    monitor,
    site: web.site(endpoint.url),
    token: endpoint.token,
    schema: endpoint.schema,
    timeout: timeouts.per_attempt,
    time_left: timeouts.per_monitor,
    half_time: timeouts.per_monitor / 2,
  }
}

// A call that starts just in time still gets a whole attempt, but no wait or retry goes beyond
// that.
fn Link.client(self, time_left: Duration) -> web.Client {
  // A budget would stop the second tries partway through a large fleet. The load is limited anyway.
  retry = web.Retry { max_attempts: 2, time_limit: time_left + @timeout, budget: false }
  web.Client { site: @site, auth: @token, timeout: @timeout, retry }
}

// The monitor has added a cluster to the fleet, or else it's known that some may be left out.
spec fn Catalogs.accounts_for(self, monitor: Monitor) -> Bool {
  @groups.any(group => group.monitor == monitor and not group.clusters.is_empty())
    or @missing.any(catalog => catalog.monitor == monitor)
}

pub fn Remote.catalogs(self) -> Catalogs {
  claim every monitor: Monitor { result.accounts_for(monitor) }

  (a, b) = tasks.all(() => @a.catalog(@window), () => @b.catalog(@window))
  Catalogs { groups: a.groups + b.groups, missing: a.missing + b.missing }
}

fn Link.catalog(self, window: Window) -> Catalogs {
  claim result.accounts_for(@monitor)

  client = @client(@time_left)
  groups = match @schema {
    some(schema) => prometheus.catalog(client, schema, @monitor, window)
    none => api.catalog(client, @monitor)
  } catch e {
    return Catalogs { missing: [MissingCatalog { monitor: @monitor, reason: e.reason }] }
  }

  Catalogs { groups }
}

pub Remote is Monitors {
  fn histograms(edit self, groups: [Group]) -> Monitors.histograms {
    answers = @ask(groups, is_counting: false)
    :ok(answers.map(answer => answer else panic("only counting stops early")))
  }

  fn histograms_to_count(edit self, groups: [Group]) -> Monitors.histograms_to_count {
    answers = @ask(groups, is_counting: true)
    :ok(Progress { answers, overdue: @a.take_overdue() + @b.take_overdue() })
  }
}

fn Remote.ask(edit self, groups: [Group], is_counting: Bool) -> List<Answer?> {
  // One server that stands for both monitors mustn't get twice the calls at once.
  (a, b) = if @is_one_server {
    (@a.ask(groups, @window, is_counting), @b.ask(groups, @window, is_counting))
  } else {
    tasks.all(
      () => @a.ask(groups, @window, is_counting),
      () => @b.ask(groups, @window, is_counting),
    )
  }

  @a.finish(a)
  @b.finish(b)
  (a.answers + b.answers).sorted_by(entry => entry.0).map(entry => entry.1)
}

// Each answer comes with its group's position.
data Round { answers: List<(Size, Answer?)>, waited: Duration, hung: Set<Text> }

fn Link.finish(edit self, round: Round) {
  @time_left -= round.waited
  @hung = round.hung
}

fn Link.take_overdue(edit self) -> List<(Monitor, Text)> {
  if @time_left > @half_time { return [] }
  replace(edit @hung, Set()).map(cluster => (@monitor, Text(cluster)))
}

// A round's calls share their link's `hung` through this.
shared port Hung = HungClusters { add, is_empty, all }

type HungClusters { clusters: Set<Text> }

fn HungClusters.add(edit self, clusters: Set<Text>) { @clusters.add_all(clusters) }

fn HungClusters.is_empty(self) -> Bool { @clusters.is_empty() }

fn HungClusters.all(self) -> Set<Text> { @clusters }

// Asks for the groups that are this monitor's, and starts no call once its time is up.
fn Link.ask(self, groups: [Group], window: Window, is_counting: Bool) -> Round {
  started = Clock.monotonic()
  deadline = started + @time_left
  own = List.filled_by(groups.size, i => Size(i)).filter(i => groups[i].monitor == @monitor)
  with Hung = HungClusters { clusters: @hung } {
    answers = tasks.map(own, max_tasks: max_calls_at_once, position => {
      group = groups[position]
      if is_counting { return (position, @answer_to_count(group, window, deadline)) }
      (position, some(@answer(group, window, () => @client_until(deadline))))
    })

    Round { answers, waited: Clock.monotonic() - started, hung: Hung.all() }
  }
}

// Makes no call while a cluster is overdue, so that the time can go to that one first.
fn Link.answer_to_count(self, group: Group, window: Window, deadline: MonotonicTime) -> Answer? {
  started = Clock.monotonic()
  time_left = deadline - started
  if time_left <= @half_time and not Hung.is_empty() { return none }
  if is_own_histogram(group) { return @answer(group, window, () => @client_until(deadline)) }

  // If two timeouts would leave hardly any time for its clusters, its tries share one.
  is_hurried = @timeout < time_left < @timeout * 2 + @timeout / 2
  answer = @answer(group, window, () => {
    if is_hurried { @client(time_left: 0s) } else { @client_until(deadline) }
  })

  if answer is :failed(_) and Clock.monotonic() - started >= @timeout { Hung.add(group.clusters) }
  answer
}

fn is_own_histogram(group: Group) -> Bool {
  group.clusters.size == 1 and group.clusters.has(unicode.name_key(group.name))
}

fn Link.answer(
  self,
  group: Group,
  window: Window,
  next_client: fn() -> web.Client fails Unusable,
) -> Answer {
  found = match @schema {
    some(schema) => prometheus.histogram_of(next_client, schema, group, window)
    none => api.histogram_of(next_client(), group, window)
  } catch e {
    return :failed(e.reason)
  }

  :answered(Frozen.of(found))
}

fn Link.client_until(self, deadline: MonotonicTime) -> web.Client {
  time_left = deadline - Clock.monotonic()
  if time_left <= 0s {
    fail Unusable { reason: "not asked, since --time-limit had passed" }
  }

  @client(time_left)
}
