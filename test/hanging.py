#!/usr/bin/env python3
# Runs the built program, $PROGRAM, against monitors whose groups hang, on a real socket and clock.
import threading

from fleetp import Monitor, monitors, run


class Hanging(Monitor):
    def histogram(self, name, start, end):
        if "clusters" in self.entries[name]:
            threading.Event().wait(60)
        return super().histogram(name, start, end)


times = {f"c{n:03}": [50] * 995 + [450] * 5 for n in range(200)}
groups = {f"not-{lacks}": [name for name in times if name != lacks] for lacks in list(times)[:30]}
monitors["a"] = Hanging(times, groups, [100, 250], [100, 250])
monitors["b"] = Monitor({"other": []}, {"all": ["other"]}, [250], [250])

# Half time comes after a few groups, and then during the first one's first try.
for timeout, time_limit in [("2s", "20s"), ("7s", "13s")]:
    options = ["--target", "250ms", "--timeout", timeout, "--time-limit", time_limit]
    assert "Counted 200,000 requests in 201 clusters" in run("a", "b", 0, *options)
