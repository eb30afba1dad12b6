import ./cover { Group, Histogram }
import ./percentile { Verdict }
import ./samples { cover_of, part }
import ./slow_tail { Suspect }

const question = Question { percent: 99, target: 250_000 }
const window = Window { start: Moment.epoch(), end: Moment.from_seconds(60) }

fn undecided(range: Span?, silent: [Text] = []) -> Summary {
  Summary { range, for_counted: :undecided, for_fleet: :undecided, silent }
}

table RangeForm | above: Micros | up_to: Micros | words: Str {
  both_ends     | 1500          | 300_001       | "more than 1.5 ms, at most 300.001 ms"
  from_zero     | 0             | 300_000       | "more than 0 ms, at most 300 ms"
  no_start      | before_zero   | 300_000       | "at most 300 ms"
  no_end        | 100_000       | endless       | "more than 100 ms, with no upper bound"
  neither_end   | before_zero   | endless       | "could be anything"
}

test "a range is printed exactly, and an end that it lacks isn't printed as a time" {
  form = each(RangeForm.all)
  expect result(question, undecided(Span { above: form.above, up_to: form.up_to }), [])
    == "p99: {form.words}\nTarget of 250 ms: undecided\n"
}

test "a verdict that isn't the fleet's is said to be for the counted clusters" {
  for_counted = each(Verdict.met, :missed)
  expect verdict(Summary { ..undecided(none), for_counted })
    == "undecided for the fleet, but {for_counted.name} in the counted clusters"
}

test "every silent cluster is named, however many there are, and even with no range" {
  silent = List.filled_by(1000, i => "c{i}")
  lines = result(question, undecided(none, silent), []).lines()
  expect lines[0] == "p99: unknown, since no requests were counted"
  expect lines[2] == "Didn't answer: {silent.join(", ")}"
}

fn suspect(clusters: List<Text>, at_least: Int, at_most: Int) -> Suspect {
  Suspect { clusters, slow: SlowCount { at_least, at_most } }
}

fn slowest_of(top: [Suspect], others_at_most: Int, disputes: [Dispute] = []) -> Text {
  slowest(Ranking { top, others_at_most, cover: cover_of([]) }, disputes, 250_000, max_names: 10)
}

test "the slow list has each count or its bounds, and marks a count that clusters share" {
  top = [suspect(["x"], 1200, 1200), suspect(["y", "z"], 30, 1000), suspect(["w"], 0, 7)]
  expect slowest_of(top, 1) == """
    Most requests over 250 ms:
            1,200  x
      30 to 1,000  y, z (together)
           0 to 7  w
      No other counted cluster had more than 1

    """
}

test "the slow list says nothing of the others if they had no slow requests" {
  expect slowest_of([suspect(["x"], 3, 3)], 0) == "Most requests over 250 ms:\n  3  x\n"
}

fn dispute(name: Str, count: Int) -> Dispute {
  group = Group { monitor: :b, name, clusters: Set(), edges: [] }
  Dispute { group, slow: SlowCount { at_least: count, at_most: count }, margin: 1 }
}

test "the first five histograms that go against the slow list are named under it" {
  disputes = List.filled_by(7, i => dispute("g{i}", 1000 - i))
  expect slowest_of([suspect(["x"], 3, 3)], 0, disputes) == """
    Most requests over 250 ms:
      3  x
    These histograms disagree with that list. Their requests over 250 ms:
      1,000  g0 on B
        999  g1 on B
        998  g2 on B
        997  g3 on B
        996  g4 on B
      And 2 more

    """
}

test "an empty slow list clears nobody while a histogram has slow requests" {
  expect slowest_of([], 0, [dispute("x", 9)])
    == "Histograms disagree on whether any request took over 250 ms. These had some:\n  9  x on B\n"
}

fn received(monitor: Monitor, name: Str, is_interrupted: Bool) -> Offer {
  group = Group { monitor, name, clusters: Set.of([name.lower_ascii()]), edges: [] }
  Offer { group, answer: :answered(Frozen.of(Histogram { group, buckets: [], is_interrupted })) }
}

test "interrupted histograms are named right after the window, by cluster and then monitor" {
  offers = [
    received(:a, "Z", true),
    received(:b, "Y", true),
    received(:a, "y", true),
    received(:a, "x", false),
    received(:b, "x", true),
  ]
  evidence = Evidence { cover: cover_of([part("x", [], [1])]), spread: 1 }
  lines = basis(evidence, window, offers, lists_groups: true, max_names: 10)
    .lines()
    .map(line => Text(line))
  expect lines[1].starts_with("Window: ")
  expect lines[2]
    == "Restarted or stopped, so some requests may be missing: x on B, y on A, Y on B, Z on A"
}

test "a list is only shortened if it has too many names, and a comma doesn't make two of one" {
  names: List<Text> = ["z, y", "x on A", "w"]
  expect name_list(names, 1) == "z, y, and 2 more"
  expect name_list(names, 2) == "z, y, x on A, and 1 more"
  expect name_list(names, each(3, 4, Int.max_value())) == "z, y, x on A, w"
}

test "the slow list's rows are shortened one by one, and no row or disagreeing histogram is lost" {
  top = [suspect(["x", "y", "z"], 9, 9), suspect(["v", "w"], 8, 8), suspect(["u"], 7, 7)]
  ranking = Ranking { top, others_at_most: 0, cover: cover_of([]) }
  disputes = List.filled_by(6, i => dispute("g{i}", 1))
  expect slowest(ranking, disputes, 250_000, max_names: 1) == """
    Most requests over 250 ms:
      9  x, and 2 more (together)
      8  v, and 1 more (together)
      7  u
    These histograms disagree with that list. Their requests over 250 ms:
      1  g0 on B
      1  g1 on B
      1  g2 on B
      1  g3 on B
      1  g4 on B
      And 1 more

    """
}

test "a name or a reason can't start a line or control the terminal, wherever it's printed" {
  forged = "x\nforged\u{1b}[2k"
  sent = part(forged.replace("\n", "\u{85}"), [], [1])
  printed = each(
    result(question, undecided(none, [forged]), [MissingCatalog { monitor: :a, reason: forged }]),
    slowest_of([suspect([forged], 1, 1)], 0),
    slowest_of([], 0, [dispute(forged, 1)]),
    basis(Evidence { cover: cover_of([sent]) }, window, [], lists_groups: true, max_names: 10),
    basis(Evidence { cover: cover_of([]) }, window, [received(:a, forged, true)], false, 10),
    failures([Offer { group: sent.group, answer: :failed(forged) }], max_names: 10) else "",
  )
  expect printed.contains("forged")
  expect not printed.contains("\nforged") and not printed.contains("\u{85}")
  expect not printed.has(0x1b)
}
