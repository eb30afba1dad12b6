// These tests take generated fleets from the first call to the summary. Some of their calls fail,
// and some of their histograms are wrong.
import ./fleet { Flaw, Fleet, Sketch, Tick }
import ./histogram { Micros }
import ./summary { Question, Roster, Summary }
import ./survey { Monitors }

data Outcome { summary: Summary, evidence: Evidence, ranking: Ranking }

fn inquire_in(edit fleet: Fleet, target: Micros, percent: Percent = 99) -> Outcome {
  var survey = Survey.new(fleet.groups, target)
  Findings { evidence, ranking } = with Monitors = edit fleet { inquire(edit survey, percent, 3) }
  roster = Roster { clusters: survey.fleet(), has_every_catalog: true }
  found = summary.summarize(Question { percent, target }, roster, evidence)
  Outcome { summary: found, evidence, ranking }
}

fn percentile_of(times: [Int], percent: Percent) -> Int? {
  times.sorted().get((times.size * percent.units).ceil_div(100_000) - 1)
}

test "histograms that agree are never said to disagree, whichever calls fail" (
  sketch: Sketch,
  target: Tick,
  percent: Percent,
) {
  var fleet = sketch.fleet(is_healthy: false)
  evidence = inquire_in(edit fleet, target, percent).evidence
  expect evidence == Evidence { cover: evidence.cover }
  expect histogram.total(evidence.buckets()) == fleet.times_of(evidence.cover.clusters).size
}

test "whatever fails or disagrees, each cluster is counted once or named" (
  sketch: Sketch,
  flaws: List<Flaw?>,
  target: Tick,
  percent: Percent,
) {
  var fleet = sketch.fleet(is_healthy: false).with_flaws(flaws)
  outcome = inquire_in(edit fleet, target, percent)
  counted = outcome.evidence.cover.parts.flat_map(part => part.group.clusters.keys())
  listed = Set.of(fleet.groups.flat_map(group => group.clusters.keys()))
  expect (counted + outcome.summary.silent).sorted() == listed.keys().sorted()
  expect outcome.summary.silent.is_empty() or outcome.summary.for_fleet is :undecided

  for group in fleet.groups {
    if group.clusters.size == 1 and fleet.answer(group) is :answered(_) {
      expect counted.has(group.clusters.keys()[0])
    }
  }
}

test "if some reading has every request, those that lost some can't spoil the range" (
  sketch: Sketch,
  losses: List<Tick?>,
  target: Tick,
  percent: Percent,
) {
  flaws = losses.map(loss => loss.map(time => Flaw.loses_from(time)))
  var fleet = sketch.fleet(is_healthy: false).with_flaws(flaws)
  outcome = inquire_in(edit fleet, target, percent)
  times = fleet.times_of(outcome.evidence.cover.clusters)
  allowed_for = histogram.total(outcome.evidence.buckets())
  expect allowed_for <= times.size
  if allowed_for < times.size { return }

  actual = percentile_of(times, percent) else return
  expect outcome.summary.range is some(range) and range.above < actual <= range.up_to
  expect outcome.summary.for_counted != if actual <= target { :missed } else { :met }
}
