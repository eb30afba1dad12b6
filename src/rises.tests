fn at(seconds: Int) -> Moment { Moment.from_seconds(1_000_000 + seconds) }

fn window(start: Int, end: Int) -> Window { Window { start: at(start), end: at(end) } }

fn used_of(seconds: [Int]) -> List<Int> {
  history = seconds.map(second => Scrape { at: at(second), value: second })
  used(history, window(0, 300)).map(scrape => scrape.value)
}

test used_of {
  []                 => []
  [-70, -10, 140]    => [-10, 140]
  [-10, 0, 300, 301] => [0, 300]
  [-119, 1]          => [-119, 1]
  [-900, -120, 1]    => [1]
  [-70, -10]         => [-10]
  [-120, 301]        => []
}

fn rises_of(scrapes: [(Int, Counts)]) -> Rises {
  since(at(0), scrapes.map(((second, counts)) => Scrape { at: at(second), value: counts }), 2)
}

test "a source's requests are the rises between its scrapes" {
  expect rises_of([(0, [50, 5]), (60, [50, 5]), (120, [70, 6])]) == Rises { counts: [20, 1] }
  expect rises_of([(-10, [50, 5])]) == Rises { counts: [0, 0] }
}

test "a new source counts from zero, and hasn't restarted" {
  expect rises_of([(1, [50, 5]), (61, [70, 6])]) == Rises { counts: [70, 6] }
}

test "if one bucket falls, the whole scrape counts from zero" {
  expect rises_of([(0, [50, 5]), (60, [90, 4]), (120, [91, 6])])
    == Rises { counts: [91, 6], has_restarted: true }
}

// ## Generated sources

type Few = Int where 0 <= it <= 3

// What a process does between two scrapes. Any restart comes before the requests.
data Minute { restarts: Bool, fast: Few, slow: Few }

fn history_of(minutes: [Minute]) -> List<Scrape<Counts>> {
  var history = List<Scrape<Counts>>(), fast = Count(0), slow = Count(0)
  for i, minute in minutes {
    fast = minute.fast + if minute.restarts { 0 } else { fast }
    slow = minute.slow + if minute.restarts { 0 } else { slow }
    history.push(Scrape { at: at(60 * i), value: [fast, slow] })
  }

  history
}

fn counted(minutes: [Minute], start: Int, end: Int) -> Rises {
  since(at(start), used(history_of(minutes), window(start, end)), 2)
}

// Many of these times are those of scrapes.
type Twenties = Int where -3 <= it <= 30

test "two adjoining windows add up to the whole" (minutes: List<Minute>, cuts: [Twenties; 3]) {
  times = cuts.map(cut => 20 * cut).sorted()
  (first, second) = (counted(minutes, times[0], times[1]), counted(minutes, times[1], times[2]))
  expect counted(minutes, times[0], times[2]) == Rises {
    counts: [first.counts[0] + second.counts[0], first.counts[1] + second.counts[1]],
    has_restarted: first.has_restarted or second.has_restarted,
  }
}

test "no request is made up, and none is lost unless the process restarted" (
  minutes: List<Minute>,
  cuts: [Twenties; 2],
) {
  times = cuts.map(cut => 20 * cut).sorted()
  var inside = List<Minute>()
  for i, minute in minutes {
    if times[0] < 60 * i <= times[1] { inside.push(minute) }
  }

  real: Counts = [
    inside.sum(minute => Count(minute.fast)),
    inside.sum(minute => Count(minute.slow)),
  ]
  found = counted(minutes, times[0], times[1])
  expect found.counts[0] <= real[0] and found.counts[1] <= real[1]
  if inside.all(minute => not minute.restarts) { expect found == Rises { counts: real } }
}
