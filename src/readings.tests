import ./cover { Part }
import ./samples { cover_of, part }

fn readings_of(parts: [Part]) -> Readings {
  var readings = Readings.new(cover_of([parts[0]]), 99, target: 25)
  for later in parts[1..] { readings.add(cover_of([later])) }
  readings
}

fn coarse() -> Part { part("x", [10, 100], [500, 500, 0]) }

test "a few requests that the sharper reading lacks don't stop it from being used" {
  sharp = part("x", [10, 20], [500, 498, 0], :b)
  readings = readings_of(each([coarse(), sharp], [sharp, coarse()]))
  expect readings.range() == Span { above: 10, up_to: 20 }
  expect readings.evidence() == Evidence { cover: cover_of([sharp]), unseen: 2, spread: 2 }
}

test "a reading that lost enough requests to hide a slow tail doesn't settle the target" {
  lossy = part("x", [10, 20], each([500, 480, 0], [0, 0, 0]), :b)
  readings = readings_of(each([coarse(), lossy], [lossy, coarse()]))
  expect readings.range() == Span { above: 10, up_to: 100 }
}

test "a range that has nothing in common with the sharpest contradicts it" {
  readings = readings_of([coarse(), part("x", [5, 10], [0, 1000, 0], :b)])
  expect readings.evidence().contradictions == [Span { above: 10, up_to: 100 }]
}

test "a cover that lacks a cluster is passed over, however sharp it is" {
  both = part("x y", [10, 100], [0, 1000, 0])
  expect readings_of([both, part("x", [10, 20], [0, 999, 0])]).evidence()
    == Evidence { cover: cover_of([both]) }
}

test "a witness is never the result, however sharp it is" {
  var readings = readings_of([coarse()])
  readings.add_witness(cover_of([part("x", [10, 20], [500, 500, 0], :b)]))
  expect readings.evidence() == Evidence { cover: cover_of([coarse()]) }
}

test "a witness that lacks a cluster counts against the result only if it has to" {
  both = part("x y", [10], [1000, 0])
  (counts, unseen, contradictions): (List<Count>, Count, List<Span>) =
    each(([990, 10], 0, []), ([0, 11], 0, [Span { above: 10, up_to: endless }]), ([1005, 0], 5, []))
  var readings = readings_of([both])
  readings.add_witness(cover_of([part("x", [10], counts)]))
  expect readings.evidence()
    == Evidence { cover: cover_of([both]), unseen, spread: unseen, contradictions }
}
