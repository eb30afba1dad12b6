# Reviews

## 2027-01-09, at 6a47ade

I ran the built program against fake monitors of both kinds, and tried:
- 45,000 random fleets with known response times, overlapping groups, failed calls, and lost or
  mistimed requests. None panicked or counted a cluster twice. Where the histograms were true, so
  were the range, the verdict and the slow list.
- Fleets of 10,000 clusters, which took 6 to 10 s, or up to 55 s if each had 150 edges of its own.
- Prometheus sources that restart, stop, come back or change labels, and replies near 16 MiB.
- Odd names, URLs, options and counts, echoed tokens, Retry-After, cut replies and a full disk.

I found no verdict that goes against SPEC.md for true histograms. Times are from a 4-core machine.

### Bugs, worst first

**1. Clusters that answer in time are reported as "Didn't answer" when the replies are large.**
- Input: two Prometheus servers, each with 16 clusters of its own. A cluster has 190 sources with 12
  buckets, scraped every 15 s, and every request is fast. With `--window 1h --target 250ms` its
  reply is 14.3 MiB, which README.md allows. Each server sends each such reply 4 s after it's asked.
- Right answer: met, exit 0, in 32 clusters, since every reply comes within the 5 s of `--timeout`.
- What it did: in six runs out of six, it named 11 to 16 clusters as "Didn't answer", blamed
  timeouts, and exited with 3. With replies after 3.5 s it lost 2 to 4. With replies after 3 s it
  lost none, but repeated 13 of the large queries. The default window does it too, at 1,400 sources.
- The servers weren't the limit. Replies as large and as late, but with one source and padded with
  spaces, gave exit 0 with no second tries. So did the full replies with `--timeout 15s`.

**2. Adjoining windows don't add up if another source with other edges joins after a restart.**
- Input: cluster x has a source with `le` 0.1, 0.25 and +Inf. Its totals are (0, 0, 100) at -10 s,
  (500, 500, 500) at 50 s and (600, 600, 600) at 110 s, so it restarted. A second source, with `le`
  0.5 and +Inf, has one scrape, of (0, 0) at 110 s. Ask for 0 to 60 s, 60 to 120 s, and 0 to 120 s.
- Right answer: 500, 100 and 600 requests, by rule 9 of NOTES.md. The first source is scraped every
  minute with fixed edges, and the second has no requests.
- What it did: 500, 100 and 500, and the whole window had no "Restarted or stopped" line. That
  follows NOTES.md's rule on kept buckets, so the owner may prefer to narrow rule 9.

**3. A reason gives the wrong timeout.** When a reply's body is late, as in bug 1, the report says
"the call's timeout (10 s by default) ran out". The default is 5 s, as `--help` says.

### For the owner to decide

README.md or NOTES.md allows each of these, but each could hurt a user. The target is 250 ms at p99.
The first five gave **met, exit 0, with no warning**.

1. **A process whose labels change brings its whole lifetime into the window.** One with 10,000,000
   old fast requests had 300 in the window, all slow, and missed the target. When it gained a label
   at 215 s, the report counted 10,000,700 requests, and the target was met. README.md says only
   that a process with two sets of labels "is counted twice". Should new sources be named?
2. **Most of a cluster can go dark without being named.** Nine of ten sources had their last scrape
   at 185 s of the 300, or 130 s before the start. Neither got the "Restarted or stopped" line. With
   `--window 1m` they can miss the whole window. A cluster that's been dark for an hour drops out of
   the fleet in the same way.
3. **A process scraped under two sets of labels,** as by a pair of replicas, had its 1,000 requests
   counted as 2,000. SPEC.md says that no cluster's requests are counted twice.
4. **A restart can hide slow requests, as can a late scrape.** Totals of (0, 0, 20) and then, after
   a restart, (1000, 1000, 1025) gave 5 slow requests, though there were 25. And with scrapes at
   190 s and 301 s, 10,000 slow requests between them were left out, though "Window:" ran to 300 s.
5. **A group that has lost slow requests is believed.** On both monitors, a group of x and y had
   2,000 fast requests, while x's own histogram had 1,000 slow ones. That was never asked for.
6. **The slow list can miss the culprit.**
   - x had one edge, at 100 ms, and its group with y showed 905 slow requests, of which y had 5.
     `--top 1` listed only y, and "No other counted cluster had more than 1,000".
   - A had lost x's 500 slow requests, and both monitors had a group "all". The target was missed,
     but the report named only "all on B", and no cluster.
7. **One rare series can silence a cluster.** A `status="500"` series that was there half an hour
   earlier, and came back inside the window, made a healthy cluster "Didn't answer".
8. **Overlapping groups can leave a verdict unfound.** About 1 random fleet in 1,200 had a "Didn't
   answer" cluster that another choice of groups would have counted. About as many were undecided
   though another choice settled the target.
9. **"Didn't answer" ignores `--max-names`,** against its ticket. With 120 silent clusters and
   `--max-names 2`, the line had 733 characters. This is the open question in NOTES.md.
