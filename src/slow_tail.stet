// Drills down to the clusters that had the most requests slower than the target.
part proofs/slow_tail

import ./cover { Cover, Histogram, Part }
import ./histogram {
  Bucket, Count, Micros, all_requests, fewest_within, most_within, possibly_within, surely_within,
  total,
}
import ./survey { OfferId, Survey }

pub data SlowCount { at_least: i128, at_most: Count }

// It has several clusters only if their own histograms couldn't be had.
pub data Suspect { clusters: List<Text>, slow: SlowCount }

// `top` is in order of the slow requests that each surely had. No cluster outside it had more
// than `others_at_most`. `cover` has the smallest groups that were read on the way.
pub data Ranking { top: List<Suspect>, others_at_most: i128, cover: Cover }

pub type Places = Int where it >= 1

// ## What really happened, which only claims can see

pub data Request { cluster: Text, time: Micros }

pub spec fn slow_among(requests: [Request], clusters: [Text], target: Micros) -> Int {
  requests.count(request => clusters.has(request.cluster) and request.time > target)
}

pub spec fn surely_slow(buckets: [Bucket], target: Micros) -> Int {
  all_requests(buckets) - most_within(buckets, target)
}

pub spec fn possibly_slow(buckets: [Bucket], target: Micros) -> Int {
  all_requests(buckets) - fewest_within(buckets, target)
}

// The histogram is right about which side of the target its clusters' requests were on.
pub spec fn is_true_histogram(part: Part, requests: [Request], target: Micros) -> Bool {
  surely_slow(part.buckets, target)
    <= slow_among(requests, part.group.clusters.keys(), target)
    <= possibly_slow(part.buckets, target)
}

pub spec fn SlowCount.allows(self, count: Int) -> Bool { @at_least <= count <= @at_most }

pub spec fn Suspect.is_true(self, requests: [Request], target: Micros) -> Bool {
  @slow.allows(slow_among(requests, @clusters, target))
}

pub spec fn are_true(parts: [Part], requests: [Request], target: Micros) -> Bool {
  parts.all(part => is_true_histogram(part, requests, target))
}

// Every histogram that the ranking could have come from is true.
pub spec fn were_truthful(survey: Survey, start: Cover, requests: [Request]) -> Bool {
  are_true(start.parts, requests, survey.target) and every part: Part {
    if survey.has_received(part) { is_true_histogram(part, requests, survey.target) }
  }
}

pub spec fn Ranking.accounts_for(self, cluster: Text, requests: [Request], target: Micros) -> Bool {
  @top.any(suspect => suspect.clusters.has(cluster))
    or slow_among(requests, [cluster], target) <= @others_at_most
}

// ## The search

pub fn slow_count(buckets: [Bucket], target: Micros) -> SlowCount {
  claim result.at_least == buckets.sum(b => if b.span.above >= target { b.count } else { 0 })
  claim result.at_most == buckets.sum(b => if b.span.up_to > target { b.count } else { 0 })
  claim result.at_least == surely_slow(buckets, target)
  claim result.at_most == possibly_slow(buckets, target)

  requests = total(buckets)
  SlowCount {
    at_least: requests - possibly_within(buckets, target),
    at_most: requests - surely_within(buckets, target),
  }
}

// Requests that another histogram has and this count's lacks may all have been slow.
fn SlowCount.with_unseen(self, unseen: Count) -> SlowCount {
  SlowCount { ..self, at_most: @at_most + unseen }
}

// What several counts of the same requests say together. If no number fits them all, none is taken
// to be right, and the result takes in every one.
fn combined(counts: [SlowCount]) -> SlowCount {
  require counts.size > 0
  claim every real: Int {
    if counts.all(count => count.allows(real)) { result.allows(real) }
  }

  var common = counts[0], widest = counts[0]
  for count in counts {
    common = SlowCount {
      at_least: max(common.at_least, count.at_least),
      at_most: min(common.at_most, count.at_most),
    }

    widest = SlowCount {
      at_least: min(widest.at_least, count.at_least),
      at_most: max(widest.at_most, count.at_most),
    }
  }

  if common.at_least <= common.at_most { common } else { widest }
}

// A group that hasn't been looked into, or a cluster whose other histograms may be sharper.
data Lead { part: Part, slow: SlowCount }

spec fn Lead.is_true(self, requests: [Request], target: Micros) -> Bool {
  @slow.allows(slow_among(requests, @part.group.clusters.keys(), target))
}

type Search {
  target: Micros,
  singles: List<Part> = [],
  suspects: List<Suspect> = [],
  leads: List<Lead> = [],
}

spec fn Search.is_true(self, requests: [Request]) -> Bool {
  @suspects.all(suspect => suspect.is_true(requests, @target))
    and @leads.all(lead => lead.is_true(requests, @target))
}

spec fn Search.has(self, cluster: Text) -> Bool {
  @suspects.any(suspect => suspect.clusters.has(cluster)) or is_among(cluster, @leads)
}

spec fn is_among(cluster: Text, leads: [Lead]) -> Bool {
  leads.any(lead => lead.part.group.clusters.has(cluster))
}

// Looks into a group only while one of its clusters could still earn a place.
pub fn rank(edit survey: Survey, start: Cover, places: Places) -> Ranking {
  // Whatever the real requests were, and whichever calls fail, each entry is true of them. Every
  // counted cluster is in an entry, or else had no more than the bound for the others.
  claim every requests: List<Request> {
    if were_truthful(survey, start, requests) {
      result.top.all(suspect => suspect.is_true(requests, survey.target))
        and every cluster in start.clusters {
          result.accounts_for(cluster, requests, survey.target)
        }
    }
  }

  // If the list isn't full, nobody else had a slow request.
  claim result.top.size <= places and if result.top.size < places { result.others_at_most == 0 }

  claim survey.follows(old survey)

  var search = Search { target: survey.target }
  search.add_all(start.parts)

  // The first few groups usually rule out the rest. If they don't, doubling keeps the rounds few.
  var batch_size = 1
  loop {
    invariant search.target == survey.target and batch_size >= 1
    invariant every cluster in start.clusters { search.has(cluster) }
    invariant every requests: List<Request> {
      if were_truthful(survey, start, requests) { search.is_true(requests) }
    }

    leads = search.take_best_leads(places, batch_size)
    if leads.is_empty() { return search.ranking(places) }

    parts = leads.map(lead => lead.part)
    search.look_into(leads, survey.alternatives(parts, (known, part) => closer_look(known, part)))
    batch_size += leads.size
  }
}

// A group's subgroups, or those histograms of a cluster that cut the bucket with the target in it.
fn closer_look(survey: Survey, part: Histogram) -> List<OfferId> {
  if part.group.clusters.size > 1 { return survey.subgroups(part.group) }

  unclear = part.buckets.filter(bucket => bucket.span.above < survey.target < bucket.span.up_to)
  survey.offers_within(part.group.clusters).filter(id => {
    unclear.any(bucket => bucket.span.cuts(survey.offers[id].group.edges) > 0)
  })
}

fn Search.look_into(edit self, leads: [Lead], pieces: [List<Part>]) {
  require pieces.size == leads.size
  claim @target == old @target
  claim every cluster: Text {
    if (old self).has(cluster) or is_among(cluster, leads) { @has(cluster) }
  }

  claim every requests: List<Request> {
    if (old self).is_true(requests) and every i, lead in leads {
      lead.is_true(requests, @target) and are_true(pieces[i], requests, @target)
    } {
      @is_true(requests)
    }
  }

  for i, lead in leads {
    if lead.part.group.clusters.size > 1 {
      @split(lead, pieces[i])
    } else {
      @recount(lead, pieces[i])  // allow(slow-guard): it goes through the same few histograms
    }
  }
}

// Makes a suspect of one cluster, from its lead and from other histograms of it.
fn Search.recount(edit self, lead: Lead, others: [Part]) {
  require others.all(other => other.group.clusters.keys() == lead.part.group.clusters.keys())
  claim @target == old @target
  claim every cluster: Text {
    if (old self).has(cluster) or lead.part.group.clusters.has(cluster) { @has(cluster) }
  }

  claim every requests: List<Request> {
    if (old self).is_true(requests)
        and lead.is_true(requests, @target)
        and are_true(others, requests, @target) {
      @is_true(requests)
    }
  }

  counts = [(lead.slow, total(lead.part.buckets))]
    + others.map(other => (slow_count(other.buckets, @target), total(other.buckets)))
  fullest = counts.map(((_, requests)) => requests).max() else panic("there's always the lead's")
  slow = combined(counts.map(((count, requests)) => count.with_unseen(fullest - requests)))
  @singles.push(lead.part)
  @suspects.push(Suspect { clusters: lead.part.group.clusters.keys(), slow })
}

fn Search.split(edit self, lead: Lead, pieces: [Part]) {
  claim @target == old @target
  claim every cluster: Text {
    if (old self).has(cluster) or lead.part.group.clusters.has(cluster) { @has(cluster) }
  }

  claim every requests: List<Request> {
    if (old self).is_true(requests)
        and lead.is_true(requests, @target)
        and are_true(pieces, requests, @target) {
      @is_true(requests)
    }
  }

  @add_all(pieces)
  if remainder(lead, pieces, @target) is some(rest) { @suspects.push(rest) }
}

fn Search.add_all(edit self, parts: [Part]) {
  claim @target == old @target
  claim every cluster: Text {
    if (old self).has(cluster) or parts.any(part => part.group.clusters.has(cluster)) {
      @has(cluster)
    }
  }

  claim every requests: List<Request> {
    if (old self).is_true(requests) and are_true(parts, requests, @target) { @is_true(requests) }
  }

  for part in parts {
    slow = slow_count(part.buckets, @target)
    if part.group.clusters.size == 1 and slow.at_least == slow.at_most {
      @singles.push(part)
      @suspects.push(Suspect { clusters: part.group.clusters.keys(), slow })
    } else {
      @leads.push(Lead { part, slow })
    }
  }
}

fn Search.take_best_leads(edit self, places: Places, limit: Int) -> List<Lead> {
  require limit >= 1
  claim @target == old @target and identical(@suspects, old @suspects)
  claim is_permutation(@leads + result, old @leads)
  claim if result.is_empty() and @suspects.count(suspect => suspect.slow.at_most > 0) < places {
    @leads.all(lead => lead.slow.at_most <= 0)
  }

  to_beat = @ranked_suspects().get(places - 1)?.slow.at_least else 0
  @leads.sort_by(lead => lead.slow.at_most)
  promising = @leads.count(lead => lead.slow.at_most > to_beat)
  @leads.split_off(@leads.size - min(promising, limit))
}

fn Search.ranked_suspects(self) -> List<Suspect> {
  claim is_permutation(result, @suspects.filter(suspect => suspect.slow.at_most > 0))

  @suspects
    .filter(suspect => suspect.slow.at_most > 0)
    .sorted_by(suspect => (-suspect.slow.at_least, -suspect.slow.at_most, suspect.clusters[0][..]))
}

fn Search.ranking(self, places: Places) -> Ranking {
  claim result.top.all(suspect => @suspects.has(suspect))
  claim result.top.size == min(places, @suspects.count(suspect => suspect.slow.at_most > 0))
  claim @suspects.all(
    suspect => result.top.has(suspect) or suspect.slow.at_most <= result.others_at_most
  )
  claim @leads.all(lead => lead.slow.at_most <= result.others_at_most)

  // The bound is no looser than it has to be.
  claim result.others_at_most == 0
    or @leads.any(lead => lead.slow.at_most == result.others_at_most > 0)
    or result.top.size == places
      and @suspects.any(suspect => suspect.slow.at_most == result.others_at_most)

  var top = @ranked_suspects()
  unplaced = top.split_off(min(places, top.size))
  others = unplaced.map(suspect => suspect.slow.at_most) + @leads.map(lead => lead.slow.at_most)
  cover = Cover.of(@singles + @leads.map(lead => lead.part)) else panic("pieces don't overlap")
  Ranking { top, others_at_most: others.max() else 0, cover }
}

// A cluster that's too busy to answer may be the slowest of all. So those of a group that are in
// none of its pieces get the slow requests that the pieces don't account for.
fn remainder(whole: Lead, pieces: [Part], target: Micros) -> Suspect? {
  claim every cluster: Text {
    (result is some(rest) and rest.clusters.has(cluster))
      == (whole.part.group.clusters.has(cluster)
        and not pieces.any(piece => piece.group.clusters.has(cluster)))
  }

  claim every requests: List<Request> {
    if result is some(rest)
        and whole.is_true(requests, target)
        and are_true(pieces, requests, target) {
      rest.is_true(requests, target)
    }
  }

  // Nothing is lost by subtracting: it's no vaguer than the counts that it comes from.
  spec surely = pieces.sum(piece => surely_slow(piece.buckets, target))
  spec possibly = pieces.sum(piece => possibly_slow(piece.buckets, target))
  claim if result is some(rest) and surely <= whole.slow.at_most {
    rest.slow.at_least == max(whole.slow.at_least - possibly, 0)
      and rest.slow.at_most == whole.slow.at_most - surely
  }

  found = Cover.of(pieces) else panic("a plan has no overlaps")
  clusters = left_out(whole.part.group.clusters, found)
  prove every cluster: Text {
    Int(whole.part.group.clusters.keys().has(cluster))
      == Int(clusters.has(cluster)) + pieces.count(piece => piece.group.clusters.has(cluster))
  }

  if clusters.is_empty() { return none }

  known = slow_count(found.buckets(), target)
  prove known.at_least == surely and known.at_most == possibly
  prove every requests: List<Request> {
    if are_true(pieces, requests, target) {
      known.allows(
        slow_among(requests, whole.part.group.clusters.keys(), target)
          - slow_among(requests, clusters, target)
      )
    }
  } by {
    slow_requests_add_up(requests, whole.part.group.clusters.keys(), clusters, pieces, target)
  }

  slow = if known.at_least > whole.slow.at_most {
    // The pieces contradict the whole, so subtracting them would mean nothing.
    SlowCount { at_least: 0, at_most: whole.slow.at_most }
  } else {
    SlowCount {
      at_least: max(whole.slow.at_least - known.at_most, 0),
      at_most: whole.slow.at_most - known.at_least,
    }
  }

  Suspect { clusters, slow }
}

fn left_out(whole: Set<Text>, pieces: Cover) -> List<Text> {
  claim every cluster: Text {
    Int(whole.has(cluster)) == Int(result.has(cluster)) + Int(pieces.clusters.has(cluster))
  }

  if not whole.has_all(pieces.clusters) { panic("pieces stay inside their group") }
  whole.difference(pieces.clusters).keys().sorted()
}
