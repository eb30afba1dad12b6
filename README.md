# Honest Fleetwide Percentiles

`fleetp` is a command that tells you whether a fleet of clusters met a response time target, such as
"99% of requests finish within 250 ms", and which clusters had the most slow requests.

It reads histograms, which are counts of requests by how long they took, from two monitoring
servers. Either monitor, or both, may be a Prometheus server. Their bucket edges may differ, and
some clusters may be on both, so `fleetp` adds up histograms that don't overlap and never averages
percentiles. Buckets can't give an exact percentile, so it reports the range that the percentile has
to lie in. It calls the target met or missed only if that whole range is on one side of it.

## Try it

These commands build `fleetp`, start two pretend monitors, and ask whether their fleet met a target
of 250 ms. The pretend monitors need Python 3, and stop by themselves after ten minutes.

    stet build -o tmp/fleetp
    python3 demo/monitors.py 9100 &
    sleep 2
    tmp/fleetp --monitor-a http://127.0.0.1:9100/a --monitor-b http://127.0.0.1:9100/b \
      --target 250ms --end 2026-01-01T12:00:00Z

```text
p99: more than 150 ms, at most 200 ms
Target of 250 ms: met

Most requests over 250 ms:
         778  fra-2
  239 to 380  sfo-1
          52  fra-3
          36  ams-2
          35  ams-1
  No other counted cluster had more than 37

Counted 240,000 requests in 12 clusters, from 12 histograms
Window: 2026-01-01T11:55:00.000Z to 2026-01-01T12:00:00.000Z
```

The first line is the range, and the second is the verdict. The *slow list* comes next. A count such
as "239 to 380" means that the cluster's buckets don't show just how many were over the target.

This starts a second demo on another port, in which three clusters are silent:

    python3 demo/monitors.py 9101 ams-1 ams-2 ams-3 &
    sleep 2
    tmp/fleetp --monitor-a http://127.0.0.1:9101/a --monitor-b http://127.0.0.1:9101/b \
      --target 250ms --end 2026-01-01T12:00:00Z --max-names 2

The report names them, and gives the fleet no verdict, since they may have had any requests at all:

```text
p99: more than 180 ms, at most 240 ms
Target of 250 ms: undecided for the fleet, but met in the counted clusters
Didn't answer: ams-1, ams-2, ams-3

Most requests over 250 ms:
         778  fra-2
  239 to 380  sfo-1
          52  fra-3
          31  iad-1
          31  iad-2
  No other counted cluster had more than 37

Counted 180,000 requests in 9 clusters, from 9 histograms
Window: 2026-01-01T11:55:00.000Z to 2026-01-01T12:00:00.000Z

Histograms that couldn't be read:
  ams-1, ams-2, and 2 more on A: no cluster reported to it
```

## Run it on your own fleet

Pass your monitors' URLs and your target. Both monitors are required, so if you have just one, pass
its URL twice. Each has to be a [Prometheus server](#prometheus), or answer
[two simple calls](#what-any-other-monitor-has-to-answer).

- It looks at the five minutes up to the last whole minute, unless you pass `--window` or `--end`.
- `--percentile 99.9` asks for another percentile than the 99th.
- `--top` sets how many clusters the slow list has.
- `--groups` lists the histograms that the range comes from.
- `--max-names` sets how many names a line shows before it counts the rest, which is ten by default.
  Only "Didn't answer" is never shortened, so that it names every silent cluster.
- `--help` lists the other options.

If a histogram that was received doesn't fit the slow list, the report names it under that list,
after "These histograms disagree with that list."

The exit code gives the verdict to a script.

| Exit code | Meaning |
|-|-|
| 0 | The whole fleet met the target |
| 1 | The whole fleet's percentile missed it |
| 2 | A mistake in the options, or a token that can't be used |
| 3 | Undecided: the target is inside the range, someone didn't answer, a catalog is missing, or there were no requests |
| 4 | The report couldn't be written |

If `FLEETP_TOKEN_A` or `FLEETP_TOKEN_B` is set, it's sent to that monitor as a bearer token. The
monitor's URL then has to be https, or on this machine.

## How it spends its time

A monitor offers a histogram of each cluster, and may offer some of *groups* of clusters, which take
fewer calls. A call waits for `--timeout`, and is usually tried twice. Each monitor is asked for
histograms until its own `--time-limit` is used up, and that time goes to these steps in order:

1. It counts every cluster, in large groups where it can.
2. If the monitors share clusters, it settles the target, and then gets a *second opinion* by asking
   both monitors about every cluster that they share. If a second opinion fails or there's no time
   left for it, the verdict stands.
3. It descends into smaller groups to fill the slow list.
4. It descends into smaller groups wherever their edges could narrow the range.

A group that fails is made up from other groups. But once half of a monitor's time has gone, each
uncounted cluster whose group timed out there is asked for by itself, ahead of its other groups.

## Prometheus

`--metric-a` makes A a Prometheus server, and names a classic histogram there, in seconds, without
its `_bucket`. Matchers in braces are optional, and are passed on. `--metric-b` does the same for B.
The label `cluster` tells clusters apart, unless you pass `--cluster-label`. The first demo has a
Prometheus server with A's clusters, so while it's running, this prints the first report again:

    tmp/fleetp --monitor-a http://127.0.0.1:9100/prometheus --metric-a 'rt{job="web"}' \
      --monitor-b http://127.0.0.1:9100/b --target 250ms --end 2026-01-01T12:00:00Z

Prometheus's own `increase` is an estimate, so `fleetp` counts from the raw scrapes. It sends these
to `GET /api/v1/query`:

| For | Query | At the window's |
|-|-|-|
| The catalog | `count by (cluster, le) (count_over_time(rt_bucket{job="web"}[3900s]))` | end |
| Each cluster | `rt_bucket{job="web",cluster="x"}[420s]` | end |
| A source that begins with over 1,000 requests | `last_over_time(rt_bucket{job="web",cluster="x"}[1h])` | start |

Series that differ only in `le` are one *source*, and its requests are the rises between its
scrapes. A cluster has to have been scraped in the two minutes up to each end of the window, or it
"didn't answer", and the report says why. [NOTES.md](NOTES.md) has the finer rules. If a source
restarted or stopped, the verdict stands, and the report has a line such as this:

```text
Restarted or stopped, so some requests may be missing: x on A, x on B
```

## What any other monitor has to answer

`GET /catalog` lists its clusters, and any groups of them, which may nest or overlap. Each has a
name of its own and a histogram, with bucket edges in milliseconds to at most three decimal places.

```json
{"clusters": [{"name": "ams-1", "edges_ms": [50, 100, 250]}, {"name": "ams-2", "edges_ms": [100]}],
 "groups": [{"name": "ams", "clusters": ["ams-1", "ams-2"], "edges_ms": [100]}]}
```

`GET /histogram?name=ams&start=…&end=…` gives one of those histograms for a window, and repeats the
window. `clusters` has just those that it counted, so it leaves out any that didn't report. A count
is of the requests that took longer than the edge before it and no longer than its own, and the last
is of those past every edge.

```json
{"start": "2027-01-08T16:58:00Z", "end": "2027-01-08T17:03:00Z",
 "clusters": ["ams-1", "ams-2"], "edges_ms": [100], "counts": [39650, 350]}
```

## Limits

### Monitors that are wrong

- **A catalog is taken to be complete** if it lists any cluster, so a cluster that's in neither
  catalog is neither counted nor named. One that lists no cluster counts as missing, and leaves the
  fleet undecided.
- **A group that has lost slow requests can be believed.** If nothing calls for its clusters' own
  histograms, they're never asked for, and the target may be called met with no warning.
- **A monitor that counts too many fast requests can be believed too.** The other monitor then looks
  as if it had lost some, so the target may be called met. The report does mention the difference.

### The slow list

- **It can miss a cluster with coarse edges.** Such a cluster may be counted as "0 to 1,000" and
  ranked below others, even though its group shows how many slow requests it had.
- **It can name only a cluster's group.** Clusters whose own histograms fail are listed together. If
  one monitor has lost a cluster's slow requests, they may only show in the other monitor's group,
  among the histograms that disagree with the list.

### Time

- **A cluster can go unasked.** It's then under "Didn't answer", and its histogram is listed as "not
  asked, since --time-limit had passed". That happens in these cases:
  - The time runs out before any group of it has timed out, since a group counts as hanging only
    then. `--timeout` may be as long as `--time-limit`, or the group may have been asked for late,
    or not at all, behind other calls.
  - Calls for other clusters use up the time. Those under way are waited for first, and there may be
    too many clusters, or too many that hang, to ask for them all at 16 at once.
  - Its groups use up the time without timing out, such as by a long Retry-After.
  - A group of just that cluster hangs, and has another spelling of its name, such as "X" for "x".
    That group is taken for the cluster's own histogram.
- **Thousands of overlapping groups can take minutes of computing,** if a few clusters fail.
  `--time-limit` only counts the time spent on calls.
- **Large replies may need a longer `--timeout`,** even if the monitor sends each one in time. A
  late reply's reason can say "10 s by default", though the default is 5 s.

### Prometheus's scrapes

- **The window follows the scrapes.** A source is counted from its last scrape up to the start, to
  its last up to the end. Each may be as much as two minutes early.
- **Edges are rounded** to the nearest microsecond. A cluster keeps only those that all its used
  scrapes have.
- **Unscraped requests are lost,** such as those just before a process restarts or stops.
- **A source can go dark without being named.** If the cluster's other sources are still scraped,
  the report doesn't mention one that stopped in the window's last two minutes, or two minutes or
  more before its start.
- **A source that stopped just before the start still takes edges away,** since its last scrape is
  used. That can widen the range, or leave the target undecided.
- **A restart can go unnoticed,** if every bucket is back to its old count by the next scrape. Too
  few requests are then counted.
- **A scrape that's off by a request looks like a restart,** since a bucket's own count falls though
  no running total does. If the later scrape has up to 1,000 requests, it's taken for one, which can
  bring in that many old requests each time. If it has more, the cluster has no answer there, even
  if it was a restart. A running total that falls is a restart at any size.
- **An hour's absence is forgotten.** A cluster with no scrape in the window or the hour before it
  isn't named. A source that was away for that hour looks new.
- **A small source is always taken for new,** if it begins inside the window with up to 1,000
  requests. That suits a rare series which comes back after a restart. If it only missed some
  scrapes, its old requests are counted too. A larger one that was there in the hour before leaves
  the cluster with no answer.
- **A source that looks new may be old,** such as a process whose labels changed, and its first
  scrape then holds old requests. So if the new sources' first scrapes have more than 1,000 requests
  together, and more than all the cluster's others in the window, the cluster has no answer there.
  That's so even if they really are new. Up to that limit they're counted, so old requests can still
  be half of a cluster's count, or 1,000 if that's more.
- **A process scraped under two sets of labels looks like two,** and is counted twice. Use the
  matchers to pick one.
- **Long windows can pass the reply limit** of 16 MiB, and the cluster then has no answer. That's
  some 600,000 samples, or an hour of 200 sources with 12 buckets that are scraped every 15 s.

## How sure it is

Some rules are proved for every input, a few are checked each time that the program runs, and the
rest are only tested. Whatever is said of real requests supposes that the histograms are true, and
[Limits](#limits) says when they may not be.

### Proved

The proofs start at the parsed replies and stop before the printing. They cover each step that
finishes, and don't show that the program never panics or hangs. The few lines that pass one step's
result to the next are only tested.

**The range and the verdict**
- No two of the histograms that are added together list the same cluster, and each one's requests
  are added once.
- Whatever the real times inside the added buckets were, their percentile is in the range.
- For the counted clusters, the target is called met or missed exactly when the whole range lies on
  one side of it.
- A cluster of the fleet is reported as silent exactly when it wasn't counted.
- The fleet gets no verdict while a cluster is silent, or a catalog is missing or lists no cluster.

**Histograms that disagree.** A *reading* is one choice of histograms that don't overlap. Several
are tried, and one is reported.
- The reported reading counts the same clusters as the first one did.
- If it has fewer requests than another reading, the range allows for the missing ones to have taken
  any time.
- If another reading's range doesn't meet the reported one's, the range takes in both.
- So no verdict is given that a reading rules out, even with its own missing requests allowed for.

**The second opinion**
- Before the slow list is begun, and so before there's a result, each monitor has been tried for
  every cluster that both list. Either it has sent a group with that cluster whose edges are as
  close to the target, or the cluster's own histogram has come, failed or been dropped at the time
  limit.

**The slow list,** whichever calls fail
- Each entry has its clusters' real number of slow requests within its bounds.
- No counted cluster outside the list had more than the bound for the others, which is 0 unless the
  list is full.

**One Prometheus source**
- Its count for a bucket is exactly the sum of its rises between scrapes, and is never negative. A
  scrape counts from zero if the source begins with it inside the window, or if any bucket fell.
- It has no count exactly if a bucket fell at a scrape of over 1,000 requests, and no running total
  did.
- If it's scraped every minute, two adjoining windows add up to the whole, restarts included, so
  long as all three have an answer and keep the same edges.

**A shortened list**
- It keeps its first `--max-names` names, or all of them if there are no more. Those and the number
  left out add up to the whole list.

### Checked on every run

If one of these didn't hold, the command would panic rather than print a report.
- Every cluster in a monitor's groups has its own histogram in that monitor's catalog.
- The histograms that were chosen to be added together don't overlap.
- Replacing a group by smaller ones leaves the same clusters counted.
- The pieces that are subtracted from a group are inside it.
- The histograms that narrow a cluster's count are of just that cluster.

### Only tested

The tests use generated fleets whose real times are known, in which calls fail and histograms lose
or mistime requests. They also use simulated network faults, and 5,000 clusters over a real socket,
which take a few seconds. Prometheus is played by fakes, and no real server has been tried.

**Calling the monitors**
- Replies are read correctly, two spellings of a name are one cluster, and the fleet has every
  cluster in the catalogs.
- Calls are tried again, and keep to the limits on time, on a reply's size and on calls at once.
- A cluster whose groups hang is asked for by itself.
- A token goes only to its own monitor, and isn't printed even if an error or a warning repeats it.
  The names of clusters and groups are printed as the monitor gives them. The limits in package.stet
  also keep each token to its monitor's host.

**Choosing histograms**
- No cluster that can be counted is left out, if one group answers for all those whose own
  histograms fail.
- The target is settled whenever some choice of the clusters' own histograms would settle it, or the
  groups with an edge at the target nest and have every cluster. That supposes that they agree and
  no call fails. Beyond that the search is a heuristic, so another choice may settle it or be
  narrower.
- Neither the verdict nor the range goes against any choice of received histograms that don't
  overlap, and the slow list goes against none without saying so. A histogram that has a cluster
  which wasn't counted is left out, and NOTES.md says where the search stops.
- The slow list is in order and has the slowest clusters, and its bounds are as narrow as a
  cluster's own histograms allow.

**The second opinion**
- Its answers are compared with the result, and the calls for that come before the slow list's.
- The verdict stands if it fails or is dropped, and a fleet with no shared cluster takes no calls
  for it.
- Suppose that no call fails, and that each monitor's groups agree with its clusters. Then no
  verdict is the opposite of what one monitor's own histograms give, unless those have fewer
  requests. If one monitor has merely lost requests, the target is settled whenever the other's own
  histograms settle it. NOTES.md says where the monitors' order can still matter.

**Prometheus**
- The right queries are sent, and their series are turned into each source's scrapes and buckets.
- The rules hold for which sources are new, for the limit on their first scrapes, for when else a
  cluster has no answer, and for which histograms are named as restarted or stopped.
- A cluster's sources are added together as a slow model adds them.
- The same histograms give the same report by either API, if the catalog lists its clusters by name.
  In another order, ties may fall differently.

**The report**
- It's printed correctly, and the exit code is the fleet's verdict.
- `--max-names` shortens the right lists and changes nothing else, and "Didn't answer" stays whole.
