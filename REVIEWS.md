# Reviews

## 2027-01-09, at 6a47ade

I ran the built program against fake monitors of both kinds, and tried:
- 45,000 random fleets with known response times, overlapping groups, failed calls, and lost or
  mistimed requests. None panicked or counted a cluster twice. Where the histograms were true, so
  were the range, the verdict and the slow list.
- Fleets of 10,000 clusters, which took 6 to 10 s, or up to 55 s if each had 150 edges of its own.
- Prometheus sources that restart, stop, come back or change labels, and replies near 16 MiB.
- Odd names, URLs, options and counts, echoed tokens, Retry-After, cut replies and a full disk.

I found no verdict that goes against SPEC.md for true histograms. Times are from a 4-core machine.

### Bugs, worst first

**1. Clusters that answer in time are reported as "Didn't answer" when the replies are large.**
- Input: two Prometheus servers, each with 16 clusters of its own. A cluster has 190 sources with 12
  buckets, scraped every 15 s, and every request is fast. With `--window 1h --target 250ms` its
  reply is 14.3 MiB, which README.md allows. Each server sends each such reply 4 s after it's asked.
- Right answer: met, exit 0, in 32 clusters, since every reply comes within the 5 s of `--timeout`.
- What it did: in six runs out of six, it named 11 to 16 clusters as "Didn't answer", blamed
  timeouts, and exited with 3. With replies after 3.5 s it lost 2 to 4. With replies after 3 s it
  lost none, but repeated 13 of the large queries. The default window does it too, at 1,400 sources.
- The servers weren't the limit. Replies as large and as late, but with one source and padded with
  spaces, gave exit 0 with no second tries. So did the full replies with `--timeout 15s`.

**2. Adjoining windows don't add up if another source with other edges joins after a restart.**
- Input: cluster x has a source with `le` 0.1, 0.25 and +Inf. Its totals are (0, 0, 100) at -10 s,
  (500, 500, 500) at 50 s and (600, 600, 600) at 110 s, so it restarted. A second source, with `le`
  0.5 and +Inf, has one scrape, of (0, 0) at 110 s. Ask for 0 to 60 s, 60 to 120 s, and 0 to 120 s.
- Right answer: 500, 100 and 600 requests, by rule 9 of NOTES.md. The first source is scraped every
  minute with fixed edges, and the second has no requests.
- What it did: 500, 100 and 500, and the whole window had no "Restarted or stopped" line. That
  follows NOTES.md's rule on kept buckets, so the owner may prefer to narrow rule 9.

**3. A reason gives the wrong timeout.** When a reply's body is late, as in bug 1, the report says
"the call's timeout (10 s by default) ran out". The default is 5 s, as `--help` says.

### For the owner to decide

README.md or NOTES.md allows each of these, but each could hurt a user. The target is 250 ms at p99.
The first five gave **met, exit 0, with no warning**.

1. **A process whose labels change brings its whole lifetime into the window.** One with 10,000,000
   old fast requests had 300 in the window, all slow, and missed the target. When it gained a label
   at 215 s, the report counted 10,000,700 requests, and the target was met. README.md says only
   that a process with two sets of labels "is counted twice". Should new sources be named?
2. **Most of a cluster can go dark without being named.** Nine of ten sources had their last scrape
   at 185 s of the 300, or 130 s before the start. Neither got the "Restarted or stopped" line. With
   `--window 1m` they can miss the whole window. A cluster that's been dark for an hour drops out of
   the fleet in the same way.
3. **A process scraped under two sets of labels,** as by a pair of replicas, had its 1,000 requests
   counted as 2,000. SPEC.md says that no cluster's requests are counted twice.
4. **A restart can hide slow requests, as can a late scrape.** Totals of (0, 0, 20) and then, after
   a restart, (1000, 1000, 1025) gave 5 slow requests, though there were 25. And with scrapes at
   190 s and 301 s, 10,000 slow requests between them were left out, though "Window:" ran to 300 s.
5. **A group that has lost slow requests is believed.** On both monitors, a group of x and y had
   2,000 fast requests, while x's own histogram had 1,000 slow ones. That was never asked for.
6. **The slow list can miss the culprit.**
   - x had one edge, at 100 ms, and its group with y showed 905 slow requests, of which y had 5.
     `--top 1` listed only y, and "No other counted cluster had more than 1,000".
   - A had lost x's 500 slow requests, and both monitors had a group "all". The target was missed,
     but the report named only "all on B", and no cluster.
7. **One rare series can silence a cluster.** A `status="500"` series that was there half an hour
   earlier, and came back inside the window, made a healthy cluster "Didn't answer".
8. **Overlapping groups can leave a verdict unfound.** About 1 random fleet in 1,200 had a "Didn't
   answer" cluster that another choice of groups would have counted. About as many were undecided
   though another choice settled the target.
9. **"Didn't answer" ignores `--max-names`,** against its ticket. With 120 silent clusters and
   `--max-names 2`, the line had 733 characters. This is the open question in NOTES.md.

## 2027-01-09, a second review, at 92c4f1a

The code is as the first review saw it, so its findings stand and aren't repeated. I tried:
- Calls that hang or are slow, until the default `--time-limit` runs out.
- 30,000 random small fleets with failed calls and disagreeing histograms, against a search of every
  choice of those received. That tried rule 8, and what README.md calls only tested about settling
  the target, disagreement and leaving clusters out. None broke those, and one led to gap 3 below.
- 100,000 clusters in nested groups, which took 28 s and 460 MB, and thousands of overlapping groups.
- HTTPS with good and bad certificates, gzip, a gzip bomb, HTTP/1.0, proxy variables, odd JSON,
  tokens echoed in headers and in JSON values, and extreme times. None leaked a token or panicked.

All monitors were fakes. Below, the target is 250 ms at p99, and unless a case says otherwise, each
cluster has edges of 100 and 250 ms and counts of 995, 0, 5, and each group has its clusters' sum.

### Bugs, worst first

**1. Groups that hang get healthy clusters named as "Didn't answer", without their being asked.**
- Input: A has c01 to c20, and 15 groups, of which the nth has every cluster but the nth. On A, any
  histogram that includes c20 hangs, and all others come at once. B has just c20, and answers.
- Right answer: met, exit 0, in 20 clusters, since each one's own histogram comes at once from A or
  B. NOTES.md says that a cluster didn't answer only "after every histogram that lists it was tried".
- What it did: it waited on 12 groups, one after another, with at most two calls open. After 121 s it
  gave "Didn't answer: c13, c14, c15, c16, c17, c18, c19" and exit 3. Their own histograms were
  never asked for, and were listed as "not asked, since --time-limit had passed".
- With `--timeout 20s`, three nested levels are enough. With a group of all 20, two of 10 and four
  of 5, it named c16 to c19 after 120 s.
- With no groups, it took 200 hung clusters on A, all of which B answered for. A's 200 healthy
  clusters came later in its catalog, and were all named.

**2. A few failed clusters cost minutes of computing if there are thousands of overlapping groups.**
- Input: A has 200 clusters and 4,000 groups, as for one per service, each a random 50 to 150 of
  them. The catalog is 3.4 MB. Every tenth cluster's own histogram fails with 500, and all other
  calls are answered at once. B has one other cluster.
- Right answer: a report in seconds. With no failures such a fleet takes under a second, and 156,000
  calls for the 100,000 clusters above took 7 s of CPU.
- What it did: 4,110 calls and 122 s, of which 117 s were fleetp's own CPU time. With 2,000 groups
  it took 26 s. With 4,000 and just one failing cluster, three of the six that I tried took over
  40 s, and the others 0.5 s.

### For the owner to decide

README.md or NOTES.md allows each of these, but each could hurt a user.

1. **Filling the slow list can use up the time for the second opinion, and so turn missed into met.**
   B had 4,000 clusters in one group, and answered every call in 0.5 s. Both monitors also had x, with
   1,000 fast requests and 100,000 slow ones, which A had lost. B's two minutes went on its clusters
   with 5 slow requests each, and it was never asked about x. The report said **met, exit 0**, and x
   appeared nowhere, since it was among the "167 more" that weren't asked. With `--time-limit 3m` it
   was missed. Should a verdict stand without the second opinion? It also does if that call fails.
2. **A scrape that's off by one request brings in the process's whole lifetime.** A source with
   10,000,000 old fast requests had 1,000 in the window, of which 200 were slow, and missed the
   target. Then I raised one scrape's total for `le` 0.1 by 1, as if it had caught a request that
   wasn't yet in the higher buckets. No series fell, but it was taken for a restart: 10,001,560
   requests, **met, exit 0**. The only warning was that "some requests may be missing".
3. **The range can be wrong, with no warning, though the histograms to show that were on offer.** A
   had x (975, 25, 0), y (1000, 0, 0) and their group. B had y (1000, 25, 0), z (1000, 0, 0) and
   their group. So A had lost 25 of y's requests, and the real p99 was over 100 ms. The report said
   "at most 100 ms", and nothing of a difference, though it had read both groups. The verdict was
   right. NOTES.md spares the other calls when the target is met with room.
4. **A monitor that counts too many fast requests outvotes the other.** B had x with 985 fast and 15
   slow, which misses the target. A had 1,970 fast and none slow. It was **met, exit 0**, though the
   report did mention B's 15 and the difference.
5. **One Retry-After can cost all of a monitor's clusters.** A's group of all 20 got 503 with
   `Retry-After: 120`. That was waited for, and then all 20 were named as "Didn't answer", unasked.
6. **A source that stopped before the window still takes away edges.** Its last scrape was 100 s
   before the start, with `le` 0.5 and +Inf. The live source, with 0.1, 0.25 and +Inf, showed 500 of
   1,000 requests as slow. The report said "could be anything", and undecided.
