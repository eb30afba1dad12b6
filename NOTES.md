# Notes

## Rules that always hold
1. No cluster's requests are counted twice, even if both monitors are heard about it.
2. The true percentile of the counted requests is inside the range. It's worked out from counts,
   and percentiles are never averaged.
3. The target is called met or missed only when the whole possible range lies on one side of it.
4. Every cluster that didn't answer is named beside the result.
5. Neither looking at smaller groups nor a failed second call loses a cluster that was counted.
6. A cluster's real number of slow requests is within what the report says of it.
7. The fleet gets no verdict while a monitor's catalog is missing or empty.
8. The target is never called met or missed before both monitors have been asked about every cluster
   that they share, unless a monitor's time ran out.
9. A Prometheus count is never estimated or negative. For a source scraped every minute, two
   adjoining windows add up to the whole, restarts included, if all three have an answer and keep
   the same edges.
10. The same histograms give the same range, verdict and slow list, whichever API they came by.
11. A token goes only to its own monitor, and is never printed.
12. No line of the report lists more than `--max-names` names, except "Didn't answer", which stays
    whole, on one line.
13. The names that a list shows and the number that it leaves out add up to the whole list.
14. `--max-names` changes no range, verdict, count, exit code or call to a monitor.
15. A doubtful scrape never brings in more requests than the rules under "Prometheus" allow.
16. Filling the slow list never costs a second opinion.
17. No cluster is named as silent, unasked, because its own groups kept hanging past half of a
    monitor's time. A group counts as hanging only once it has timed out.

## Other rules
- The percentile is the shortest time within which at least that share of requests finished. One
  that's exactly the target meets it. A request is slow if it took longer than the target.
- Each monitor is a Prometheus server or speaks the API in README.md. Either way, every cluster has
  a histogram of its own, beside any groups that it's in.
- Ties between histograms go to monitor A, so the monitors' order may decide between a verdict and
  "undecided". A contradiction is judged against the range that was chosen, and a group that needn't
  be asked for may be read in just one order.
- A catalog's order may break ties too, such as between two disagreeing histograms. Prometheus has
  no order, so its clusters are taken by name.
- A silent cluster leaves the fleet undecided, since it may have had any number of requests of any
  speed. The verdict for the clusters that answered is printed beside it.
- Two clusters are the same if their names differ only in case, in spaces at either end or in how
  an accent is encoded. Case is Unicode's, so "ß" is "ss" and the ligature "ﬁ" is "fi". They're
  printed in lower case. Any other difference makes them two.
- A cluster "didn't answer" if it's in none of the chosen groups, after every histogram that lists
  it was tried or the time ran out. If its own fail and a group has it, the groups are chosen again
  around that one, and that choice is kept if it counts more clusters and gives up no overdue one.
  Where several such groups overlap, a cluster that one of them had may still be left out.
- A cluster is overdue on a monitor once half of that monitor's `--time-limit` has gone, and a group
  of it has timed out there. That's any group whose call took a whole `--timeout` and then failed.
  The monitor starts no other call until its overdue clusters that aren't counted have been asked
  for by themselves. Their other groups, on either monitor, are only asked for if that fails.
- While the fleet is being counted, a group's tries and the wait between them share one `--timeout`
  if the monitor has more than one timeout left, but less than two and a half. So it isn't tried
  again after a timeout, and there's time to ask for its clusters.
- A reply that makes no sense counts as no answer: a histogram for another window, with a cluster
  from outside its group, with edges that don't rise, or a reply of over 16 MiB. One such mistake in
  a catalog rules out the whole catalog.
- A call that's lost, times out, or gets 429, 502, 503 or 504 is tried once more, after any
  Retry-After, however many others have failed. The one exception is the group above. A monitor gets
  at most 16 calls at once, and its own `--time-limit` for histograms. Calls under way at that limit
  get one more `--timeout`, and a Retry-After that ends later isn't waited for. The catalog gets as
  long again.
- A URL that's given for both options is asked as A and then as B, so it still gets at most 16 calls
  at once.
- A group stands in for a shared cluster if it counts it, and its nearest edge on each side of the
  target is at least as close as in the cluster's own histogram on that monitor. An edge at the
  target serves for both sides. It's only used if that's so for all its shared clusters, and all its
  clusters were counted. If it fails, leaves a cluster out or answers with worse edges, the
  cluster's own histogram is asked for.
- The calls for that second opinion come after those that count the fleet and settle the target, and
  before those that only fill the slow list or narrow the range, under the same limits. If one fails
  or there's no time for it, it's listed, the cluster is still counted, and the verdict stands.
- What each monitor says of the shared clusters is added to the rest of the fleet, as a reading.
  That may take calls for clusters that aren't shared, unless nothing has disagreed and the target
  is met with room for all that the monitor may have as slow.
- Where one monitor has merely lost requests, the fuller histograms can settle the target, whichever
  monitor is named first. In a fleet with shared clusters, so can any other choice of received
  histograms that counts every cluster, if none contradicts it.
- If histograms that were received disagree, neither is taken to be right. Requests that one reading
  has and another lacks may have taken any time, and if two readings' ranges don't meet, the range
  takes in both. All that came are searched, even beside a failed call, for the nonoverlapping ones
  with the most requests, and the most on either side of the target and of each end of the range.
  Those count as readings too. The search's work is limited, so where dozens of groups overlap
  without nesting, it may miss a worse choice.
- Of the ranges that were tried, one that settles the target is reported before a narrower one that
  doesn't.
- Slow clusters are ordered by the slow requests that they surely had, and then by those that they
  may have had.
- In the slow list, a group's count is used only for those of its clusters whose own histograms
  fail, which get what's left of it, together. So a cluster with coarse edges may be listed as
  "0 to 1,000", and below others, though its group shows how many it had.
- The slow list isn't corrected by the other histograms, but those that go against it are named
  under it: the five that are furthest off, and how many more there are.
- A cluster that may earn a place is looked up on both monitors if its count isn't exact, and gets
  the numbers that fit both. If none does, its bounds take in both. Requests that one histogram
  lacks are added to its upper bound first.
- A list of more than `--max-names` names shows that many from its start, and then ", and K more".
  Each list is shortened by itself, and the rest of its line stays. "x on A" is one name, and so is
  a name with a comma in it. A group's own name isn't part of its list of clusters.
- A window has to be over, and can't start before 1970.
- A token is unusable, and exits with 2, if it has a control character, has a space at either end,
  starts with "Bearer " or is over 16 KiB. So is one for plain http off this machine. An empty one
  counts as not set.

### Prometheus
- A time span includes its end, but not its beginning. A query's span rounds up to whole seconds.
- A metric or a cluster label that Prometheus's classic syntax forbids, or the label `le`, exits
  with 2. What's in a metric's braces isn't checked.
- A reply that isn't "success", or has warnings, is no answer. The server's own words aren't
  printed, since they may repeat a token.
- The catalog has each cluster that was scraped in the window or the hour before it, and no groups.
  It's ruled out by an entry with no cluster or no usable `le`, or by two spellings of one cluster.
- Series that differ only in `le` are one source. Its last scrape in the two minutes up to the start
  is used, with all later ones up to the end. Its requests are the rises between them.
- Edges round to the nearest microsecond, halves up. Those that then coincide are one edge, with the
  largest of their totals. A cluster keeps only the edges that all its used scrapes have.
- A scrape's size is its total for `+Inf`.
- If the running total at any kept edge or at `+Inf` falls, the source restarted, and that whole
  scrape counts from 0. If only a kept bucket's own count falls, the same goes for a later scrape of
  size 1,000 or less, and with a larger one the cluster has no answer.
- A source that begins inside the window is new, and counts from 0. Only if its first scrape's size
  is over 1,000 is the hour up to the start asked about. If such a source was there, or that call
  fails or comes after the time limit, the cluster has no answer.
- If the sizes of the new sources' first scrapes add up to more than 1,000, and to more than the
  cluster's other requests in the window, it has no answer. What a new source adds in its later
  scrapes is among those others.
- A cluster needs a scrape in the two minutes up to the start, and one after the start in the two
  minutes up to the end. Each used scrape needs `+Inf`, and whole totals, from 0, that never fall as
  edges rise, even at edges that are merged or not kept. Otherwise there's no answer. So a cluster
  with no scrape inside the window has none, however short the window is.
- A source stopped if it has no scrape in the two minutes up to the end. Every histogram received
  that has a restarted or stopped source is in the list after "Window:", by cluster and then
  monitor, whether or not it was counted. `--max-names` shortens that list. The verdict stands.
