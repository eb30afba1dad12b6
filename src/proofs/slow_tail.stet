part of slow_tail

spec fn slow_in_pieces(requests: [Request], pieces: [Part], target: Micros) -> Int {
  pieces.sum(piece => slow_among(requests, piece.group.clusters.keys(), target))
}

// A slow request is counted once for each piece that has its cluster.
proof fn one_more_request(requests: [Request], request: Request, pieces: [Part], target: Micros) {
  claim slow_in_pieces(requests + [request], pieces, target)
    == slow_in_pieces(requests, pieces, target)
      + if request.time > target {
        pieces.count(piece => piece.group.clusters.has(request.cluster))
      } else {
        0
      }

  if pieces.last() is some(last) {
    one_more_request(requests, request, pieces[..pieces.size - 1], target)
    prove last.group.clusters.keys().has(request.cluster)
      == last.group.clusters.has(request.cluster)
  }
}

// If each of a group's clusters is in just one of the pieces or in the rest, so is each request.
proof fn slow_requests_add_up(
  requests: [Request],
  whole: [Text],
  rest: [Text],
  pieces: [Part],
  target: Micros,
) {
  require every cluster: Text {
    Int(whole.has(cluster))
      == Int(rest.has(cluster)) + pieces.count(piece => piece.group.clusters.has(cluster))
  }

  claim slow_among(requests, whole, target)
    == slow_among(requests, rest, target) + slow_in_pieces(requests, pieces, target)

  if requests.last() is some(last) {
    earlier = requests[..requests.size - 1]
    slow_requests_add_up(earlier, whole, rest, pieces, target)
    one_more_request(earlier, last, pieces, target)
  }
}
