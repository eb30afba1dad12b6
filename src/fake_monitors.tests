// Two fake monitors for the real main to call, each of which answers by both APIs.
import json
import server/scenarios { FakeResponse, PeerRequest, Peers }
import ./cover { Group, Monitor }
import ./fake_prometheus { FakePrometheus }
import ./fleet { Fleet }
import ./sample_fleets { idle }

// `times_on_b` has the clusters about which B says something other than A does.
pub shared data Servers {
  fleet: Fleet,
  times_on_b: Map<Text, List<Int>> = Map(),
  // What a monitor responds with in place of a histogram, the first few times that it's asked.
  mishaps: List<FakeResponse> = [],
  delay_ms: Int = 0,
  // The labels of the groups whose histograms never come.
  hanging: Set<Text> = Set(),
  // When each histogram was asked for, by its group's label.
  calls: Map<Text, List<Moment>> = Map(),
  // What each peer has if it's asked as a Prometheus server.
  prometheus: Map<Text, FakePrometheus> = Map(),
  queries: List<PeerRequest> = [],
}

// ## Setting a scene

pub fn Servers.watch(edit self, take fleet: Fleet) { @fleet = fleet }

pub fn Servers.serve(edit self, peer: Str, take server: FakePrometheus) {
  @prometheus[peer] = server
}

pub fn Servers.misreport_on_b(edit self, cluster: Str, times: [Int]) {
  @times_on_b[cluster] = times
}

pub fn Servers.leave_out(edit self, monitor: Monitor, cluster: Str) {
  @fleet.absent.add((monitor, cluster))
}

// Adds a cluster's own histogram to its monitor, which has seen these response times.
pub fn Servers.add_cluster(edit self, own: Group, times: [Int]) {
  @fleet.groups.push(own)
  if own.monitor is :a { @fleet.times[own.name] = times } else { @times_on_b[own.name] = times }
}

pub fn Servers.add_silent_cluster(edit self, name: Str) {
  @fleet.groups.push(Group { monitor: :b, name, clusters: Set.of([Text(name)]), edges: [] })
  @leave_out(:b, name)
}

pub fn Servers.break_group(edit self, label: Str) { @fleet.broken.add(label) }

pub fn Servers.hang(edit self, label: Str) { @hanging.add(label) }

pub fn Servers.set_delay(edit self, ms: Int) { @delay_ms = ms }

pub fn Servers.fail_first(edit self, tries: Size, mishap: FakeResponse) {
  @mishaps = List.filled(tries, mishap)
}

// For a generated delay or Retry-After.
pub type Seconds = Int where 0 <= it <= 40

pub table Mishap  | status: Int | delay_ms: Int | is_retried: Bool {
  lost            | 0           | 0             | true
  timed_out       | 200         | 6000          | true
  too_many        | 429         | 0             | true
  bad_gateway     | 502         | 0             | true
  unavailable     | 503         | 0             | true
  gateway_timeout | 504         | 0             | true
  nonsense        | 200         | 0             | false
  moved           | 302         | 0             | false
  bad_request     | 400         | 0             | false
  forbidden       | 403         | 0             | false
  not_found       | 404         | 0             | false
  request_timeout | 408         | 0             | false
  server_error    | 500         | 0             | false
}

pub fn Mishap.response(self) -> FakeResponse {
  FakeResponse { status: @status, delay_ms: @delay_ms }
}

// ## What they were asked

pub fn Servers.tries(self, label: Str) -> Int { @calls.get(label)?.size else 0 }

// When each call came to the monitor.
pub fn Servers.arrivals(self, monitor: Monitor) -> List<Moment> {
  @calls
    .filter_map((label, times) => if label.ends_with(monitor.label) { copy times } else { none })
    .flat_map(times => times)
}

// The label of each histogram that the monitor was asked for, in order of time.
pub fn Servers.asked_in_order(self, monitor: Monitor) -> List<Text> {
  @calls
    .map((label, times) => times.map(at => (at, Text(label))))
    .flat_map(calls => calls)
    .sorted()
    .map(call => call.1)
    .filter(label => label.ends_with(monitor.label))
}

// The most calls that the monitor had at once, if each took a second.
pub fn Servers.most_at_once(self, monitor: Monitor) -> Int? {
  arrivals = @arrivals(monitor)
  arrivals.map(now => Int(arrivals.count(came => came <= now < came + 1s))).max()
}

// Whether it was asked for that soon after A's first histogram was.
pub fn Servers.was_called_within(self, label: Str, span: Duration) -> Bool {
  began = @arrivals(:a).min() else panic("A was asked for something")
  @calls.get(label) is some(times) and times[0] - began <= span
}

pub fn Servers.asked(self, prefix: Str) -> List<Text> {
  @queries.map(request => query_of(request)).filter(query => query.starts_with(prefix))
}

pub fn query_of(request: PeerRequest) -> Text {
  request.query.get("query") else panic("it's a query")
}

// ## How they answer

data Entry is json.Json { name: Text, clusters: List<Text>, edges_ms: List<Int> }
data CatalogReply is json.Json { clusters: List<Entry>, groups: List<Entry> }

data HistogramReply is json.Json {
  start: Text?,
  end: Text?,
  clusters: List<Text>,
  edges_ms: List<Int>,
  counts: List<Int>,
}

pub Servers is Peers {
  fn respond(edit self, request: PeerRequest) -> FakeResponse {
    if request.route == ["GET", "api", "v1", "query"] { return @respond_to_query(request) }

    groups = @fleet.groups.filter(group => group.monitor.name == request.peer)
    if request.route == ["GET", "catalog"] {
      entries = groups.map(group => Entry {
        name: group.name,
        clusters: group.clusters.keys(),
        edges_ms: edges_ms(group),
      })

      reply = CatalogReply {
        clusters: entries.filter(entry => entry.clusters == [entry.name]),
        groups: entries.filter(entry => entry.clusters != [entry.name]),
      }

      return FakeResponse { body: json.encode(reply) }
    }

    expect request.route == ["GET", "histogram"]
    group = groups.first_where(group => request.query.get("name") == group.name)
      else panic("only listed groups are asked for")
    @calls.get_or_insert(group.label(), []).push(request.at)
    if @hanging.has(group.label()) { return FakeResponse { delay_ms: 3_600_000 } }
    if group.name != idle and @mishaps.get(@tries(group.label()) - 1) is some(mishap) {
      return mishap
    }

    var seen = copy @fleet
    if group.monitor is :b {
      for cluster, times in @times_on_b { seen.times[cluster] = times }
    }

    :answered(part) = seen.answer(group) else return FakeResponse { status: 500 }
    reply = HistogramReply {
      start: request.query.get("start"),
      end: request.query.get("end"),
      clusters: part.group.clusters.keys(),
      edges_ms: edges_ms(group),
      counts: part.buckets.map(bucket => Int(bucket.count)),
    }

    FakeResponse { body: json.encode(reply), delay_ms: @delay_ms }
  }
}

fn edges_ms(group: Group) -> List<Int> { group.edges.map(edge => edge / 1000) }

fn Servers.respond_to_query(edit self, request: PeerRequest) -> FakeResponse {
  @queries.push(request)
  tries = @queries.count(other => other.peer == request.peer and other.query == request.query)
  is_catalog = query_of(request).starts_with("count by")
  if not is_catalog and @mishaps.get(tries - 1) is some(mishap) { return mishap }

  server = @prometheus.get(request.peer) else return FakeResponse { status: 404 }
  body = server.answer(query_of(request), request.query.get("time") else panic("it has a time"))
  FakeResponse { body, delay_ms: if is_catalog { 0 } else { @delay_ms } }
}
