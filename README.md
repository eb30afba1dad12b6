# Honest Fleetwide Percentiles

`fleetp` finds the time within which 99% of a fleet's requests finished, from the histograms of two
monitoring servers. Their bucket edges differ and some clusters are on both, so it chooses groups
that don't overlap, and gives the range that the percentile has to lie in. It descends into smaller
groups where their edges could narrow that range, and to find who had the most slow requests. Before
it gives a verdict, or spends any time on who was slow, it asks both monitors about every cluster
that they share. Either monitor, or both, may be a Prometheus server.

## Try it

    stet build -o tmp/fleetp
    python3 demo/monitors.py 9100 &
    sleep 2
    tmp/fleetp --monitor-a http://127.0.0.1:9100/a --monitor-b http://127.0.0.1:9100/b --target 250ms

```text
p99: more than 150 ms, at most 200 ms
Target of 250 ms: met

Most requests over 250 ms:
         778  fra-2
  239 to 380  sfo-1
          52  fra-3
          36  ams-2
          35  ams-1
  No other counted cluster had more than 37

Counted 240,000 requests in 12 clusters, from 12 histograms
Window: 2027-01-08T16:58:00.000Z to 2027-01-08T17:03:00.000Z
```

The demo stops after ten minutes. Start it as `python3 demo/monitors.py 9100 ams-2` to silence a
cluster, and the report names it and gives the fleet no verdict:

```text
Target of 250 ms: undecided for the fleet, but met in the counted clusters
Didn't answer: ams-2
```

If a histogram that was received doesn't fit the list of slow clusters, it's named under the list:

```text
These histograms disagree with that list. Their requests over 250 ms:
  120  iad-1 on B
```

It looks at the five minutes up to the last whole minute, unless you pass `--window` or `--end`.
`--percentile 99.9` asks for another percentile, `--top` sets how many clusters are listed, and
`--groups` lists the histograms behind the range. `--help` has the rest.

A line shows the first ten names of a list, or as many as you pass to `--max-names`, and counts the
rest. Only "Didn't answer" is never shortened, so that it names every silent cluster. With
`--max-names 2`:

```text
Histograms that couldn't be read:
  c01, c02, and 10 more on B: the peer responded with 500
```

| Exit code | Meaning |
|-|-|
| 0 | The whole fleet met the target |
| 1 | The whole fleet's percentile missed it |
| 2 | A mistake in the options, or a token that can't be used |
| 3 | Undecided: the target is inside the range, someone didn't answer, a catalog is missing, or there were no requests |
| 4 | The report couldn't be written |

If `FLEETP_TOKEN_A` or `FLEETP_TOKEN_B` is set, it's sent to that monitor as a bearer token. The
monitor's URL then has to be https, or on this machine.

## When calls hang

A call waits for `--timeout`, and is usually tried twice. Each monitor is asked for histograms until
its own `--time-limit` is used up. That time goes first to counting every cluster. If the monitors
share clusters, it goes next to settling the target, then to the second opinion on those, and only
then to the slow list and a narrower range. If a second opinion fails or there's no time left for
it, the verdict stands.

A group that fails is made up from other groups. But once half of a monitor's time has gone, each
uncounted cluster whose group timed out there is asked for by itself, ahead of its other groups.

A cluster can still go unasked. It's then under "Didn't answer", and its histogram is listed as
"not asked, since --time-limit had passed". That happens if:
- The time runs out before any group of it has timed out. `--timeout` may be as long as
  `--time-limit`, or the group may have been asked for late, or not at all, behind other calls.
- Calls for other clusters use up the time. Those under way are waited for first, and there may be
  too many clusters, or too many that hang, to ask for them all at 16 at once.
- Its groups use up the time without timing out, such as by a long Retry-After.

## Prometheus

`--metric-a` makes A a Prometheus server, and names a classic histogram there, in seconds, without
its `_bucket`. Matchers in braces are optional, and are passed on. `--metric-b` does the same for B.
The label `cluster` tells clusters apart, unless you pass `--cluster-label`. The demo has a
Prometheus server with A's clusters, so this prints the same report as above:

    tmp/fleetp --monitor-a http://127.0.0.1:9100/prometheus --metric-a 'rt{job="web"}' \
      --monitor-b http://127.0.0.1:9100/b --target 250ms

Prometheus's own `increase` is an estimate, so `fleetp` counts from the raw scrapes. It sends these
to `GET /api/v1/query`:

| For | Query | At the window's |
|-|-|-|
| The catalog | `count by (cluster, le) (count_over_time(rt_bucket{job="web"}[3900s]))` | end |
| Each cluster | `rt_bucket{job="web",cluster="x"}[420s]` | end |
| A source that begins with over 1,000 requests | `last_over_time(rt_bucket{job="web",cluster="x"}[1h])` | start |

Series that differ only in `le` are one *source*, and its requests are the rises between its
scrapes. A cluster has to have been scraped in the two minutes up to each end of the window, or it
"didn't answer", and the report says why. NOTES.md has all the rules. If a source restarted or
stopped, the verdict stands, and the report says:

```text
Restarted or stopped, so some requests may be missing: x on A, x on B
```

The limits:
- **The window follows the scrapes.** A source is counted from its last scrape up to the start, to
  its last up to the end. Each may be as much as two minutes early.
- **Edges are rounded** to the nearest microsecond. A cluster keeps only those that all its used
  scrapes have.
- **Unscraped requests are lost,** such as those just before a process restarts or stops.
- **A restart can go unnoticed,** if every bucket is back to its old count by the next scrape. Too
  few requests are then counted.
- **A scrape that's off by a request looks like a restart,** since a bucket's own count falls though
  no running total does. If the later scrape has up to 1,000 requests, it's taken for one, which can
  bring in that many old requests each time. If it has more, the cluster has no answer there, even
  if it was a restart. A running total that falls is a restart at any size.
- **An hour's absence is forgotten.** A cluster with no scrape in the window or the hour before it
  isn't named. A source that was away for that hour looks new.
- **A small source is always taken for new,** if it begins inside the window with up to 1,000
  requests. That suits a rare series which comes back after a restart. If it only missed some
  scrapes, its old requests are counted too. A larger one that was there in the hour before leaves
  the cluster with no answer.
- **A source that looks new may be old,** such as a process whose labels changed, and its first
  scrape then holds old requests. So if the new sources' first scrapes have more than 1,000 requests
  together, and more than all the cluster's others in the window, the cluster has no answer there.
  That's so even if they really are new. Up to that limit they're counted, so old requests can still
  be half of a cluster's count, or 1,000 if that's more.
- **A process scraped under two sets of labels looks like two,** and is counted twice. Use the
  matchers to pick one.
- **Long windows can pass the reply limit** of 16 MiB, and the cluster then has no answer. That's
  some 600,000 samples, or an hour of 200 sources with 12 buckets that are scraped every 15 s.

## What any other monitor has to answer

`GET /catalog` lists its clusters, and any groups of them, which may nest or overlap. Each has a
name of its own and a histogram, with bucket edges in milliseconds to at most three decimal places.

```json
{"clusters": [{"name": "ams-1", "edges_ms": [50, 100, 250]}, {"name": "ams-2", "edges_ms": [100]}],
 "groups": [{"name": "ams", "clusters": ["ams-1", "ams-2"], "edges_ms": [100]}]}
```

A catalog that lists no cluster counts as missing, and leaves the fleet undecided. One with any
cluster is taken to be complete, so a cluster that's in neither catalog is neither counted nor
named. Both options are required, so if you have just one monitor, pass its URL twice.

`GET /histogram?name=ams&start=…&end=…` gives one of those histograms for a window, and repeats the
window. `clusters` has just those that it counted, so it leaves out any that didn't report. A count
is of the requests that took longer than the edge before it and no longer than its own, and the last
is of those past every edge.

```json
{"start": "2027-01-08T16:58:00Z", "end": "2027-01-08T17:03:00Z",
 "clusters": ["ams-1", "ams-2"], "edges_ms": [100], "counts": [39650, 350]}
```

## How sure it is

What's said here of real requests supposes that the histograms are true. The limits under
"Prometheus" say when one made from scrapes isn't, and NOTES.md says what happens when they disagree.
A *reading* is one choice of histograms that don't overlap. Several are tried, and one is reported.

**Proved,** for the calls that return:
- No two of the histograms that are added together list the same cluster, and each one's requests
  are added once. Telling that two spellings are one cluster is only tested.
- Whatever the real times inside those histograms' buckets were, their percentile is in the range.
- For the counted clusters, the target is called met or missed exactly when the whole range lies on
  one side of it.
- A cluster of the fleet is reported as silent exactly when it wasn't counted. The fleet gets no
  verdict while one is, or while a catalog is missing or lists no cluster. That the fleet has every
  cluster in the catalogs is only tested.
- Before the search for the slow list begins, and so before there's a result, each monitor is asked
  about every cluster that both list, by itself or in a group whose edges are as close to the
  target. It needn't have answered: the verdict stands if that call fails, or is dropped at the time
  limit. That the answers are compared with the result, and that the calls for that come before the
  slow list's too, are only tested.
- Whichever reading is reported, it counts the same clusters as the first one did.
- If the reported reading has fewer requests than another, the range allows for the missing ones to
  have taken any time. If another reading's range doesn't meet the reported one's, the range takes
  in both. So no verdict is given that a reading rules out, even with its own missing requests
  allowed for. Which histograms make up the readings is only tested.
- Whichever calls fail, each entry of the slow list has its clusters' real number of slow requests
  within its bounds. No counted cluster outside the list had more than the bound for the others,
  which is 0 unless the list is full. The list's order, that it has the slowest clusters, and that
  its bounds are as narrow as a cluster's own histograms allow, are only tested.
- A Prometheus source's count for a bucket is exactly the sum of its rises between scrapes, and is
  never negative. It counts from zero if the source is new, or if any bucket fell. There's no count
  exactly if a bucket fell at a scrape of over 1,000 requests, and no running total did. For a
  source that's scraped every minute, two adjoining windows add up to the whole, restarts included,
  if all three have an answer and keep the same edges. Turning series into each source's scrapes and
  buckets, telling whether a source is new, the limit on new sources' first scrapes, and adding a
  cluster's sources together are only tested.
- Shortening a list keeps its first `--max-names` names, or all of them if there are no more, and
  those and the number left out add up to the whole list. Which of the report's lists are shortened,
  and how they're printed, are only tested.

The proofs start at the parsed replies and stop before the printing. The few lines of src/main.stet
and src/inquiry.stet that pass one step's result to the next are only tested.

**Checked on every call:** the histograms that were chosen to be added together don't overlap,
replacing a group by smaller ones leaves the same clusters counted, the pieces that are subtracted
from a group are inside it, and the histograms that narrow a cluster's count are of just that
cluster. If one of these failed, the command would panic.

**Only tested:**
- Reading the monitors' replies, the retries, and the limits on time, on a reply's size and on calls
  at once.
- That a cluster whose groups hang is asked for by itself.
- Printing the report, and the exit code.
- That `--max-names` changes nothing but the lists, and that "Didn't answer" is printed whole.
- Prometheus's queries, when a cluster has no answer there, and which histograms are named as
  restarted or stopped. The counting is compared with a slow model.
- That the same histograms give the same report by either API, if the catalog lists its clusters by
  name. In another order, ties may fall differently.
- That a token goes only to its own monitor, and isn't printed even if an error or a warning repeats
  it. The names of clusters and groups are printed as the monitor gives them. The limits in
  package.stet also keep each token to its monitor's host.
- Choosing groups and working around failures. No cluster that can be counted is left out if one
  group answers for all those whose own histograms fail.
- That neither the verdict nor the range goes against any choice of received histograms that don't
  overlap, and that the slow list goes against none without saying so. A histogram that has a
  cluster which wasn't counted is left out, and NOTES.md says where the search stops.
- That, if no call fails and each monitor's groups agree with its clusters, no verdict is the
  opposite of what one monitor's own histograms give, unless those have fewer requests. And that if
  one monitor has merely lost requests, the target is settled whenever the other's own histograms
  settle it. NOTES.md says where the monitors' order can still matter.
- That a fleet with no shared cluster takes no calls for a second opinion.
- That the target is settled whenever some choice of the clusters' own histograms would settle it,
  or the groups with an edge at the target nest and have every cluster, if they agree and no call
  fails. Beyond that the search is a heuristic, so another choice may settle it or be narrower.

The tests use generated fleets whose real times are known, in which calls fail and histograms lose
or mistime requests. They also use simulated network faults, and 5,000 clusters over a real socket,
which take a few seconds. Prometheus is played by fakes, and no real server has been tried.
