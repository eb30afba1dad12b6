// fleetp --monitor-a URL --monitor-b URL --target TIME
//
// Bounds a percentile of a fleet's response times, from two monitors' histograms.
import cli
import client
import error
import io
import settings
import web
import ./calls { Window }
import ./inquiry { Findings }
import ./monitors { Monitors }
import ./percentile { Percent, Verdict }
import ./promql { Label, Metric, Schema }
import ./remote { Endpoint, Remote, Timeouts }
import ./report { MaxNames }
import ./slow_tail { Places }
import ./summary { Question, Roster }
import ./survey { Survey }

// Bounds a percentile of a fleet's response times, from two monitors' histograms.
// Exits with 0 if the target was met, 1 if it was missed, and 3 if that's undecided.
data Options {
  monitor_a: cli.Setting,  // the first monitor
  monitor_b: cli.Setting,  // the second monitor
  metric_a: Metric?,  // read the first as Prometheus, with this histogram
  metric_b: Metric?,  // the same for the second
  cluster_label: Label = "cluster",  // the Prometheus label that names a cluster
  target: Length,  // the most that the percentile should be, such as 250ms
  percentile: Percent = 99,  // the share of requests that should finish within the target
  window: Length = 5m,  // how long a time to look at
  end: Moment?,  // when that time ends (default: the last whole minute)
  top: Places = 5,  // how many of the slowest clusters to list
  max_names: MaxNames = 10,  // how many names to show on a line, except for "Didn't answer"
  groups: Bool,  // list the groups that the range comes from
  timeout: Length = 5s,  // how long to wait for one reply
  time_limit: Length = 2m,  // stop asking a monitor for histograms after waiting this long on it
}

Options is cli.Cli {
  monitor_a as "--monitor-a URL",
  monitor_b as "--monitor-b URL",
  metric_a as "--metric-a METRIC",
  metric_b as "--metric-b METRIC",
  cluster_label as "--cluster-label LABEL",
  percentile as "--percentile PERCENT"
}

type Length = Duration where it > 0s, "has to be more than 0"

table exit_code(verdict: Verdict) -> u8 {
  :met       => 0
  :missed    => 1
  :undecided => 3
}

const bad_usage: u8 = 2
const output_lost: u8 = 4

// Every call names the same window, and it's over, so that a group and its clusters count the same
// requests.
fn window_of(options: Options, now: Moment) -> Window {
  end = options.end else now.round_down(1m)
  if end > now { fail error.other("--end is in the future") }
  if options.window > end - Moment.epoch() { fail error.other("the window starts before 1970") }
  Window { start: end - options.window, end }
}

fn connect(options: Options, window: Window) -> Remote {
  a = settings.parse_url(options.monitor_a.setting())
    else fail error.other("--monitor-a has to be an http or https URL")
  b = settings.parse_url(options.monitor_b.setting())
    else fail error.other("--monitor-b has to be an http or https URL")
  (schema_a, schema_b) = (options.schema(options.metric_a), options.schema(options.metric_b))
  Remote.new(
    Endpoint { url: a, token: token("FLEETP_TOKEN_A", a), schema: schema_a },
    Endpoint { url: b, token: token("FLEETP_TOKEN_B", b), schema: schema_b },
    window,
    Timeouts { per_attempt: options.timeout, per_monitor: options.time_limit },
  )
}

fn Options.schema(self, given: Metric?) -> Schema? {
  given.map(metric => Schema { metric, cluster_label: @cluster_label })
}

fn token(variable: Literal, url: Url) -> web.Auth? {
  if not settings.has(variable) { return none }
  web.bearer_from_env(variable, url) catch _ {
    fail error.other(
      "{variable} has to be just a bearer token, for a monitor that's https or on this machine"
    )
  }
}

fn run(options: Options) -> u8 {
  window = window_of(options, Clock.now()) catch e { return io.report(bad_usage, "fleetp: {e}") }
  question = Question { percent: options.percentile, target: options.target.micros() }
  var monitors = connect(options, window) catch e { return io.report(bad_usage, "fleetp: {e}") }

  catalogs = monitors.catalogs()
  var survey = Survey.new(catalogs.groups, question.target)
  Findings { evidence, ranking, disputes } = with Monitors = edit monitors {
    inquiry.inquire(edit survey, question.percent, options.top)
  }

  roster = Roster { clusters: survey.fleet(), has_every_catalog: catalogs.missing.is_empty() }
  found = summary.summarize(question, roster, evidence)

  var paragraphs: List<Text> = [report.result(question, found, catalogs.missing)]
  if found.range is not none {
    paragraphs.push(report.slowest(ranking, disputes, question.target, options.max_names))
  }

  paragraphs.push(report.basis(evidence, window, survey.offers, options.groups, options.max_names))
  if report.failures(survey.offers, options.max_names) is some(failures) {
    paragraphs.push(failures)
  }

  io.write_stdout(paragraphs.join("\n")) catch e {
    return io.report(output_lost, "fleetp: the report was lost: {e}")
  }

  exit_code(found.for_fleet)
}

fn main() -> u8 {
  options = cli.read<Options>("fleetp") catch e { return cli.report(e) }

  // The report lists the calls that failed, so the client needn't log them too.
  with Http = client.new_pool(quiet: true) { run(options) }
}
