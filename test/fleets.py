#!/usr/bin/env python3
# Runs the built program, $PROGRAM, against the demo's monitors over a real socket, and compares its
# report with the response times themselves.
import random
import re

from fleetp import PATIENT, Monitor, demo_fleet, monitors, run


def report(target_ms, exit_code, order="ab", more=()):
    return run(*order, exit_code, "--target", f"{target_ms}ms", *PATIENT, *more)


def check(times, target_ms, exit_code, silent=()):
    printed = report(target_ms, exit_code)
    counted = {name: each for name, each in times.items() if name not in silent}
    everything = sorted(t for each in counted.values() for t in each)
    p99 = everything[-(-len(everything) * 99 // 100) - 1]
    low, high = re.match(r"p99: more than (\S+) ms, at most (\S+) ms", printed).groups()
    assert float(low) < p99 <= float(high), p99
    assert f"Counted {len(everything):,} requests in {len(counted):,} clusters" in printed
    assert not silent or f"Didn't answer: {', '.join(silent)}\n" in printed

    slowest = max(counted, key=lambda name: sum(t > target_ms for t in counted[name]))
    assert re.search(rf"Most requests over .*\n.* {slowest}\n", printed), slowest


for target_ms, exit_code, silent in [(250, 0, []), (150, 1, []), (250, 3, ["ams-2"])]:
    times, pair = demo_fleet(silent)
    monitors.update(pair)
    check(times, target_ms, exit_code, silent)

# 5,000 clusters, half of them on both monitors. Nearly all have to be asked for one by one.
rng = random.Random(2)
times = {f"c{n}": sorted(rng.expovariate(1 / 50) for _ in range(200)) for n in range(5000)}
times["c2345"] = [900] * 200


def tree(first, last):
    return {
        f"{start}+{size}": [f"c{n}" for n in range(start, min(start + size, last))]
        for size in (5000, 400, 20)
        for start in range(first, last, size)
    }


monitors["a"] = Monitor(times, tree(0, 3750), list(range(10, 1000, 20)), [100, 500])
monitors["b"] = Monitor(times, tree(1250, 5000), list(range(7, 700, 14)), [120, 480])
check(times, 300, 0)

# Each shared cluster has five slow requests more, which A has lost. The edges are all the same.
fuller = {f"c{n}": times[f"c{n}"] + [900] * (5 if n < 3750 else 0) for n in range(1250, 5000)}
monitors["a"] = Monitor(times, tree(0, 3750), [300], [300])
monitors["b"] = Monitor(fuller, tree(1250, 5000), [300], [300])
for order in ("ab", "ba"):
    assert "Counted 1,012,500 requests in 5,000 clusters" in report(300, 1, order)

# Only A's group of all 5,000 answers, so every list is as long as it can be.
names = sorted(times)
for letter in "ab":
    monitors[letter] = Monitor(times, {"all": names}, [300], [300])
    monitors[letter].entries = {"all": monitors[letter].entries["all"]} if letter == "a" else {}
printed = report(300, 0, more=["--groups"])
assert printed.count(f"{', '.join(names[:10])}, and 4,990 more") == 3
assert f"{', '.join(names[:10])}, and 4,991 more on B: " in printed  # B's group failed too.
assert max(len(line) for line in printed.splitlines()) < 160

# With that gone too, all 5,000 are still named beside the result.
monitors["a"].entries = {}
assert f"Didn't answer: {', '.join(names)}\n" in report(300, 3)
