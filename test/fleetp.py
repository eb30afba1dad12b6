"""What the scripts here share: a way to serve the demo's monitors, and to run the built program."""
import os
import subprocess
import sys
import time

sys.path.insert(0, os.path.join(os.path.dirname(os.path.realpath(__file__)), "..", "demo"))
from monitors import Monitor, Prometheus, demo_fleet, serve

# Each is served on a real socket under its name, from when it's added.
monitors = {}
serve(int(os.environ["PORT"]), monitors)

# No call is cut short, however busy the machine is.
PATIENT = ["--timeout", "60s", "--time-limit", "10m"]


def run(a, b, exit_code, *options):
    """Runs $PROGRAM on the monitors of these names, checks how it ends, and returns its report."""
    command = [os.environ["PROGRAM"], *options]
    for letter, name in [("a", a), ("b", b)]:
        command += [f"--monitor-{letter}", f"{os.environ['URL'].rstrip('/')}/{name}"]
        if isinstance(monitors[name], Prometheus):
            command += [f"--metric-{letter}", 'rt{job="web"}']

    started = time.monotonic()
    ended = subprocess.run(command, capture_output=True, text=True)
    calls = sum(monitors[name].calls for name in {a, b})
    took = time.monotonic() - started
    print(f"{ended.stdout}[{a} and {b} in {took:.1f} s, with {calls} histograms so far]\n")
    assert (ended.returncode, ended.stderr) == (exit_code, "")
    return ended.stdout
