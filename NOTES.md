# Notes

## Open question
- **Should a group "X" of just the cluster "x" count as a group?** Today it's taken for the
  cluster's own histogram, so if it hangs, x can go unasked, against rule 6. Mending that would
  change the calls to such a monitor.

## Rules that always hold
1. No cluster's requests are counted twice, even if both monitors are heard about it.
2. The true percentile of the counted requests is inside the range. It's worked out from counts,
   and percentiles are never averaged.
3. The target is called met or missed only when the whole possible range lies on one side of it.
4. Every cluster that didn't answer is named beside the result, on one line. The fleet gets no
   verdict while there is one, or while a monitor's catalog is missing or empty.
5. Neither looking at smaller groups nor a failed second call loses a cluster that was counted.
6. No cluster is named as silent, unasked, because its own groups kept hanging past half of a
   monitor's time.
7. A cluster's real number of slow requests is within what the report says of it.
8. The target is never called met or missed before both monitors have been asked about every cluster
   that they share, unless a monitor's time ran out. Filling the slow list never takes that time.
9. A Prometheus count is never estimated or negative, and a doubtful scrape never brings in more
   requests than README.md's limits allow. For a source scraped every minute, two adjoining windows
   add up to the whole, restarts included, if all three have an answer and keep the same edges.
10. The same histograms give the same range, verdict and slow list, whichever API they came by.
11. A token goes only to its own monitor, and is never printed.
12. No list but "Didn't answer" shows more than `--max-names` names, and those shown and the number
    left out add up to the whole list. The option changes no range, verdict, count, exit code or
    call to a monitor.

## Other rules

### The question
- The percentile is the shortest time within which at least that share of requests finished. One
  that's exactly the target meets it. A request is slow if it took longer than the target.
- A window has to be over, and can't start before 1970.
- Two clusters are the same if their names differ only in case, in spaces at either end or in how
  an accent is encoded. Case is Unicode's, so "ß" is "ss" and the ligature "ﬁ" is "fi". They're
  printed in lower case. Any other difference makes them two.

### Calls
- A call that's lost, times out, or gets 429, 502, 503 or 504 is tried once more, after any
  Retry-After, however many others have failed. Calls under way at `--time-limit` get one more
  `--timeout`, and a Retry-After that ends later isn't waited for. The catalog gets as long again.
- A monitor gets at most 16 calls at once. So a URL that's given for both options is asked as A and
  then as B.
- A reply that makes no sense counts as no answer: a histogram for another window, with a cluster
  from outside its group, with edges that don't rise, or a reply of over 16 MiB. One such mistake in
  a catalog rules out the whole catalog.
- A token is unusable if it has a control character, has a space at either end, starts with
  "Bearer " or is over 16 KiB. An empty one counts as not set.

### Counting the fleet
- A cluster "didn't answer" if it's in none of the chosen groups, after every histogram that lists
  it was tried or the time ran out. If its own fail and a group has it, the groups are chosen again
  around that one, and that choice is kept if it counts more clusters and gives up no overdue one.
  Where several such groups overlap, a cluster that one of them had may still be left out.
- A group has timed out if its call took a whole `--timeout` and then failed. From half time, its
  clusters are overdue on that monitor, which starts no other call until those that aren't counted
  have been asked for. Their other groups, on either monitor, are only asked for if that fails.
- A group's tries and the wait between them share one `--timeout` if the monitor has more than one
  timeout left, but less than two and a half. So it isn't tried again after a timeout.

### The second opinion, and histograms that disagree
- A group stands in for a shared cluster if it counts it, and its nearest edge on each side of the
  target is at least as close as in the cluster's own histogram on that monitor. An edge at the
  target serves for both sides. It's only used if that's so for all its shared clusters, and all its
  clusters were counted. If it fails, leaves a cluster out or answers with worse edges, the
  cluster's own histogram is asked for.
- What each monitor says of the shared clusters is added to the rest of the fleet, as a reading.
  That may take calls for clusters that aren't shared, unless nothing has disagreed and the target
  is met with room for all that the monitor may have as slow. In a fleet with shared clusters, any
  other choice of received histograms that counts every cluster can settle the target too, if none
  contradicts it.
- All the histograms that came are searched, even beside a failed call, for the nonoverlapping ones
  with the most requests, and the most on either side of the target and of each end of the range.
  Those count as readings too. The search's work is limited, so where dozens of groups overlap
  without nesting, it may miss a worse choice.
- A range that settles the target is reported before a narrower one that doesn't. Ties between
  histograms go to monitor A, and then by the catalog's order, which for Prometheus is by name. So
  the monitors' order may decide between a verdict and "undecided": a contradiction is judged
  against the range that was chosen, and a group that needn't be asked for may be read in just one
  order.

### The report
- Slow clusters are ordered by the slow requests that they surely had, and then by those that they
  may have had. A group's count is used only for those of its clusters whose own histograms fail,
  which get what's left of it, together.
- A cluster that may earn a place is looked up on both monitors if its count isn't exact, and gets
  the numbers that fit both. If none does, its bounds take in both. Requests that one histogram
  lacks are added to its upper bound first.
- Histograms that go against the slow list don't correct it. The five that are furthest off are
  named, and the rest are counted.
- Each list of names is shortened by itself. "x on A" is one name, and so is a name with a comma in
  it. A group's own name isn't part of its list of clusters.
- "Restarted or stopped" lists every such histogram that was received, whether or not it was
  counted, by cluster and then monitor.

### Prometheus
- A time span includes its end, but not its beginning. A query's span rounds up to whole seconds.
- A metric or a cluster label that Prometheus's classic syntax forbids, or the label `le`, exits
  with 2. What's in a metric's braces isn't checked.
- A reply that isn't "success", or has warnings, is no answer. The server's own words aren't
  printed, since they may repeat a token.
- The catalog has no groups. It's ruled out by an entry with no cluster or no usable `le`, or by two
  spellings of one cluster.
- Edges round halves up, and those that then coincide are one edge, with the largest of their
  totals. Only the edges that are kept, and `+Inf`, can show a restart, and the whole scrape then
  counts from 0.
- A scrape's size, which the limits of 1,000 requests go by, is its total for `+Inf`. What a new
  source adds after its first scrape is among the cluster's other requests.
- A cluster has no answer if the hour before has to be asked about, and that call fails or comes
  after the time limit.
- A cluster's scrape near the end has to come after the start, however short the window is. Each
  used scrape needs `+Inf`, and whole totals, from 0, that never fall as edges rise, even at edges
  that are merged or not kept. Otherwise there's no answer.
- A source has stopped if it has no scrape in the two minutes up to the end.
