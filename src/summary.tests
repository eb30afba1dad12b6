import ./samples { cover_of, names, part }

const question = Question { percent: 99, target: 20 }

fn roster(clusters: Str) -> Roster {
  Roster { clusters: names(clusters), has_every_catalog: true }
}

fn fast() -> Evidence {
  Evidence { cover: cover_of([part("x y", [10, 20], [0, 100, 0])]) }
}

test "the fleet has a verdict when every cluster was counted" {
  expect summarize(question, roster("x y"), fast()) == Summary {
    range: Span { above: 10, up_to: 20 },
    for_counted: :met,
    for_fleet: :met,
    silent: [],
  }
}

test "silent clusters are named in order, and leave the fleet undecided" {
  summary = summarize(question, roster("z x y w"), fast())
  expect summary.silent == ["w", "z"]
  expect summary.for_counted == :met and summary.for_fleet == :undecided
}

test "a missing catalog leaves the fleet undecided" {
  summary = summarize(question, Roster { ..roster("x y"), has_every_catalog: false }, fast())
  expect summary.for_counted == :met and summary.for_fleet == :undecided
}

test "a contradiction stretches the range, and so unsettles the target" {
  evidence = Evidence { ..fast(), contradictions: [Span { above: 50, up_to: 60 }] }
  summary = summarize(question, roster("x y"), evidence)
  expect summary.range == Span { above: 10, up_to: 60 } and summary.for_fleet == :undecided
}

test "a fleet with no requests hasn't met the target" {
  expect summarize(question, roster("x"), Evidence { cover: cover_of([part("x", [10], [0, 0])]) })
    == Summary { range: none, for_counted: :undecided, for_fleet: :undecided, silent: [] }
}
