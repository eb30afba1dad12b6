#!/usr/bin/env python3
# Runs the built program, $PROGRAM, against monitors whose groups hang, on a real socket and clock.
import os
import subprocess
import sys
import threading

sys.path.insert(0, os.path.join(os.path.dirname(os.path.realpath(__file__)), "..", "demo"))
from monitors import Monitor, serve


class Hanging(Monitor):
    def histogram(self, name, start, end):
        if "clusters" in self.entries[name]:
            threading.Event().wait(60)
        return super().histogram(name, start, end)


times = {f"c{n:03}": [50] * 995 + [450] * 5 for n in range(200)}
groups = {f"not-{lacks}": [name for name in times if name != lacks] for lacks in list(times)[:30]}
serve(
    int(os.environ["PORT"]),
    {
        "a": Hanging(times, groups, [100, 250], [100, 250]),
        "b": Monitor({"other": []}, {"all": ["other"]}, [250], [250]),
    },
)

# Half time comes after a few groups, and then during the first one's first try.
for timeout, time_limit in [("2s", "20s"), ("7s", "13s")]:
    options = ["--target", "250ms", "--timeout", timeout, "--time-limit", time_limit]
    for letter in "ab":
        options += [f"--monitor-{letter}", f"{os.environ['URL'].rstrip('/')}/{letter}"]
    run = subprocess.run([os.environ["PROGRAM"], *options], capture_output=True, text=True)
    print(run.stdout)
    assert (run.returncode, run.stderr) == (0, "")
    assert "Counted 200,000 requests in 201 clusters" in run.stdout
