// The text that the command prints.
import printf
import time
import unicode
import ./calls { Window }
import ./cover { Monitor }
import ./dispute { Dispute }
import ./histogram { Micros, Span, before_zero, endless }
import ./readings { Evidence }
import ./remote { MissingCatalog }
import ./slow_tail { Ranking, SlowCount }
import ./summary { Question, Summary }
import ./survey { Offer }

pub type MaxNames = Int where it >= 1

// The result itself, with whoever it leaves out.
pub fn result(question: Question, summary: Summary, missing: [MissingCatalog]) -> Text {
  range = summary.range.map(span => describe(span)) else "unknown, since no requests were counted"
  var lines: List<Text> = [
    "p{question.percent.text().without_trailing_zeros()}: {range}",
    "Target of {milliseconds(question.target)}: {verdict(summary)}",
  ]

  // This list is never shortened, since every cluster that didn't answer has to be named here.
  if not summary.silent.is_empty() { lines.push("Didn't answer: {summary.silent.join(", ")}") }
  for catalog in missing {
    lines.push(
      "No catalog from monitor {catalog.monitor.label}, so any clusters that only it watches are "
        + "left out: {catalog.reason}"
    )
  }

  paragraph(lines)
}

fn verdict(summary: Summary) -> Text {
  if summary.for_fleet == summary.for_counted { return summary.for_fleet.name }
  "{summary.for_fleet.name} for the fleet, but {summary.for_counted.name} in the counted clusters"
}

// Who had the most requests that took longer than the target.
pub fn slowest(ranking: Ranking, disputes: [Dispute], target: Micros, max_names: MaxNames) -> Text {
  limit = milliseconds(target)
  match (ranking.top.is_empty(), disputes.is_empty()) {
    (true, true) => "No counted request took over {limit}\n"
    (true, false) =>
      "Histograms disagree on whether any request took over {limit}. These had some:\n"
        + dispute_list(disputes)
    (false, true) => slow_list(ranking, target, max_names)
    (false, false) => slow_list(ranking, target, max_names)
      + "These histograms disagree with that list. Their requests over {limit}:\n"
      + dispute_list(disputes)
  }
}

fn slow_list(ranking: Ranking, target: Micros, max_names: MaxNames) -> Text {
  rows: List<List<Text>> = ranking.top.map(suspect => {
    together = if suspect.clusters.size > 1 { " (together)" } else { "" }
    ["", slow_count(suspect.slow), name_list(suspect.clusters, max_names) + together]
  })

  var text = "Most requests over {milliseconds(target)}:\n"
    + unicode.format_table(rows, [:left, :right, :left])
  if ranking.others_at_most > 0 {
    text.add("  No other counted cluster had more than {number(ranking.others_at_most)}\n")
  }

  text
}

const max_disputes_shown = 5

fn dispute_list(disputes: [Dispute]) -> Text {
  shown = disputes.first_items(max_disputes_shown)
  rows: List<List<Text>> = shown.map(entry => ["", slow_count(entry.slow), entry.group.label()])
  var text = unicode.format_table(rows, [:left, :right, :left])
  if disputes.size > shown.size {
    text.add("  And {number(disputes.size - shown.size)} more\n")
  }

  text
}

fn slow_count(slow: SlowCount) -> Text {
  if slow.at_least == slow.at_most { return number(slow.at_least) }
  "{number(slow.at_least)} to {number(slow.at_most)}"
}

// What the result was worked out from.
pub fn basis(
  evidence: Evidence,
  window: Window,
  offers: [Offer],
  lists_groups: Bool,
  max_names: MaxNames,
) -> Text {
  cover = evidence.cover
  var lines: List<Text> = [
    "Counted {requests(histogram.total(cover.buckets()))} in "
      + "{cover.clusters.size.with_noun("cluster", "clusters")}, "
      + "from {cover.parts.size.with_noun("histogram", "histograms")}",
    "Window: {time.format(window.start)} to {time.format(window.end)}",
  ]
  if interrupted(offers, max_names) is some(labels) {
    lines.push("Restarted or stopped, so some requests may be missing: {labels}")
  }

  if evidence.spread > 0 {
    lines.push(
      "Histograms of the same clusters differ by {requests(evidence.spread)}. "
        + "The range allows for that, but the counts of slow requests may be off by as much"
    )
  }

  if not evidence.contradictions.is_empty() {
    lines.push("Other histograms of these clusters contradict these, so the range takes in both")
  }

  if lists_groups {
    for part in cover.parts {
      clusters = part.group.clusters.keys().sorted()
      lines.push("  {part.group.label()}: {name_list(clusters, max_names)}")
    }
  }

  paragraph(lines)
}

// Every histogram that came with a restarted or stopped source, even one that wasn't counted.
fn interrupted(offers: [Offer], max_names: MaxNames) -> Text? {
  groups = offers.filter_map(offer => {
    if offer.answer is some(:answered(part)) and part.is_interrupted { offer.group } else { none }
  })

  if groups.is_empty() { return none }
  in_order = groups.sorted_by(group => (group.clusters.keys(), group.monitor.label))
  name_list(in_order.map(group => group.label()), max_names)
}

// The groups whose histograms couldn't be had, with a line for each monitor and reason.
pub fn failures(offers: [Offer], max_names: MaxNames) -> Text? {
  var by_cause = Map<(Monitor, Text), List<Text>>()
  for offer in offers {
    if offer.answer is some(:failed(reason)) {
      by_cause.get_or_insert((offer.group.monitor, reason), []).push(offer.group.name)
    }
  }

  if by_cause.is_empty() { return none }
  var lines: List<Text> = ["Histograms that couldn't be read:"]
  for (monitor, reason), names in by_cause {
    lines.push("  {name_list(names, max_names)} on {monitor.label}: {reason}")
  }

  paragraph(lines)
}

fn name_list(names: [Text], max_names: MaxNames) -> Text {
  Shortened { shown, left_out } = shorten(names, max_names)
  more = if left_out > 0 { ", and {number(left_out)} more" } else { "" }
  shown.join(", ") + more
}

data Shortened { shown: [Text], left_out: Size }

fn shorten(names: [Text], max_names: MaxNames) -> Shortened {
  claim result.shown.size <= max_names
  claim result.shown.size + result.left_out == names.size
  claim result.shown == names[..result.shown.size]

  // No name is left out while there's room for it.
  claim result.left_out == 0 or result.shown.size == max_names

  shown = names.first_items(max_names)
  Shortened { shown, left_out: names.size - shown.size }
}

// Names and reasons come from other servers, so they mustn't start a line or control the terminal.
fn paragraph(lines: [Text]) -> Text {
  lines.map(line => printf.replace_control_chars(line) + "\n").join("")
}

fn describe(span: Span) -> Text {
  match (span.above == before_zero, span.up_to == endless) {
    (true, true) => "could be anything"
    (true, false) => "at most {milliseconds(span.up_to)}"
    (false, true) => "more than {milliseconds(span.above)}, with no upper bound"
    (false, false) => "more than {milliseconds(span.above)}, at most {milliseconds(span.up_to)}"
  }
}

type Milliseconds = Decimal(3)

fn milliseconds(micros: Micros) -> Text {
  "{Milliseconds.units(micros).text().without_trailing_zeros()} ms"
}

fn requests(count: i128) -> Text {
  if count == 1 { "1 request" } else { "{number(count)} requests" }
}

fn number(count: i128) -> Text { count.text().with_commas() }
