#!/usr/bin/env python3
# Runs the built program, $PROGRAM, against the demo's Prometheus server over a real socket.
import random

from fleetp import PATIENT, Monitor, Prometheus, demo_fleet, monitors, run


def report(a, b, exit_code, *more):
    return run(a, b, exit_code, "--end", "2026-01-01T00:00:00Z", *PATIENT, *more)


# README.md's example gives the same report as the first one there.
monitors.update(demo_fleet()[1])
for target, exit_code in [("250ms", 0), ("150ms", 1)]:
    by_own_api = report("a", "b", exit_code, "--target", target)
    assert report("prometheus", "b", exit_code, "--target", target) == by_own_api

monitors.update(demo_fleet(["ams-2"])[1])
assert "Didn't answer: ams-2\n" in report("prometheus", "b", 3, "--target", "250ms")

# 5,000 clusters, half of them on both monitors.
rng = random.Random(2)
times = {f"c{n:04}": sorted(rng.expovariate(1 / 50) for _ in range(200)) for n in range(5000)}
times["c2345"] = [900] * 200
for name, clusters, edges in [
    ("a", list(times)[:3750], [25, 50, 100, 200, 300, 500]),
    ("b", list(times)[1250:], [30, 60, 120, 240, 480]),
]:
    monitors[name] = Monitor(times, {"all": clusters}, edges, [])
    monitors[name].catalog["groups"] = []  # Prometheus has none.
    monitors[f"prometheus-{name}"] = Prometheus({each: times[each] for each in clusters}, edges)
printed = report("prometheus-a", "prometheus-b", 0, "--target", "300ms")
assert "Counted 1,000,000 requests in 5,000 clusters" in printed
assert printed == report("a", "b", 0, "--target", "300ms")

# The scrapes of 900 hours just fit in a reply, and those of 910 don't.
edges = [100, 150, 200, 250, 300, 400, 500, 600, 700]
monitors["long"] = Prometheus({"x": [40] * 995 + [900] * 5}, edges)
printed = report("long", "long", 0, "--target", "250ms", "--window", "900h")
assert f"Counted {900 * 12 * 1000:,} requests" in printed and f"  {900 * 12 * 5:,}  x\n" in printed
assert "Didn't answer: x\n" in report("long", "long", 3, "--target", "250ms", "--window", "910h")
