// The queries that a Prometheus server is sent, and the names that may go in them.
import json

// How far before a window a server is asked to look. A cluster that was scraped then is still on
// the roster, and a source that was scraped then isn't new.
pub const hour_before = 1h

// A classic histogram, such as `rt{job="web"}`. `matchers` is what the braces hold.
pub type Metric { name: Text, matchers: Text }

pub Metric is Shown, FromText {
  misfit = `isn't valid: it has to be a histogram's name, such as rt or rt{job="web"}`

  fn text(self) -> Text { @name + braced(@matchers) }

  fn read(text: Str) -> Metric? {
    (name, rest) = text.cut('{')
    matchers = if rest is some(inside) { try inside.strip_suffix("\}") } else { "" }
    if is_classic_name(name) { Metric { name, matchers } } else { none }
  }
}

pub type Label = Text
  where is_classic_name(it) and not it.has(':') and it != "le",
    "isn't valid: it has to be a label's name, and can't be le"

fn is_classic_name(name: Str) -> Bool {
  name.get(0) is some(first)
    and not first.is_digit()
    and name.bytes.all(byte => byte.is_letter() or byte.is_digit() or byte is '_' | ':')
}

// Where a server keeps the response times, and how it tells clusters apart.
pub data Schema { metric: Metric, cluster_label: Label }

// Asks which clusters were scraped during the span, and with which edges.
pub fn Schema.catalog_query(self, span: Duration) -> Text {
  series = "{@metric.name}_bucket{braced(@metric.matchers)}"
  "count by ({@cluster_label}, le) (count_over_time({series}[{whole_seconds(span)}]))"
}

// Asks for every scrape of the cluster during the span.
pub fn Schema.scrapes_query(self, cluster: Str, span: Duration) -> Text {
  "{@series_of(cluster)}[{whole_seconds(span)}]"
}

// Asks which of the cluster's series were scraped in the last hour.
pub fn Schema.last_hour_query(self, cluster: Str) -> Text {
  "last_over_time({@series_of(cluster)}[{whole_hours(hour_before)}])"
}

fn Schema.series_of(self, cluster: Str) -> Text {
  given = @metric.matchers
  separator = if given.is_blank() or given.trim_end().ends_with(",") { "" } else { "," }

  // PromQL has all the escapes that this writes, so no cluster's name can change the query.
  matchers = "{given}{separator}{@cluster_label}={json.quote(cluster)}"
  "{@metric.name}_bucket{braced(matchers)}"
}

fn braced(matchers: Str) -> Text {
  if matchers.is_empty() { "" } else { "\{{matchers}\}" }
}

fn whole_seconds(span: Duration) -> Text { "{span.round_up(1s).seconds()}s" }

fn whole_hours(span: Duration) -> Text { "{span.seconds().ceil_div(3600)}h" }
