"""Pretend monitors, for trying fleetp: python3 demo/monitors.py [PORT [SILENT_CLUSTER...]]

They answer at http://127.0.0.1:PORT/a and /b, and stop by themselves after ten minutes.
A Prometheus server at /prometheus has the same clusters as /a.
"""
import bisect
import http.server
import json
import math
import random
import re
import sys
import threading
import urllib.parse


class Monitor:
    """`times` has each cluster's sorted response times, and `groups` each group's clusters."""

    def __init__(self, times, groups, cluster_edges, group_edges, silent=()):
        clusters = dict.fromkeys(name for members in groups.values() for name in members)
        self.times, self.silent, self.calls = times, set(silent), 0
        self.catalog = {
            "clusters": [{"name": name, "edges_ms": cluster_edges} for name in clusters],
            "groups": [
                {"name": name, "clusters": members, "edges_ms": group_edges}
                for name, members in groups.items()
            ],
        }
        self.entries = {entry["name"]: entry for part in self.catalog.values() for entry in part}

    def reply(self, call, query):
        return self.catalog if call == "catalog" else self.histogram(**query)

    def histogram(self, name, start, end):
        self.calls += 1
        entry = self.entries[name]
        clusters = [each for each in entry.get("clusters", [name]) if each not in self.silent]
        within = [
            sum(bisect.bisect_right(self.times[cluster], edge) for cluster in clusters)
            for edge in entry["edges_ms"] + [float("inf")]
        ]
        return {
            "start": start,
            "end": end,
            "clusters": clusters,
            "edges_ms": entry["edges_ms"],
            "counts": [now - before for now, before in zip(within, [0] + within)],
        }


class Prometheus:
    """Each cluster is scraped every minute, and serves all of its `times` every five minutes."""

    def __init__(self, times, edges, silent=()):
        self.silent, self.calls = set(silent), 0
        self.les = [f"{edge / 1000:g}" for edge in edges] + ["+Inf"]
        self.counts = {}
        for cluster, own in times.items():
            within = [bisect.bisect_right(own, edge) for edge in edges] + [len(own)]
            self.counts[cluster] = [now - before for now, before in zip(within, [0] + within)]

    def reply(self, call, query):
        if call != "api/v1/query":
            raise KeyError(call)
        asked, now = query["query"], float(query["time"])
        if asked.startswith("count by (cluster, le) (count_over_time(rt_bucket"):
            kind, result = "vector", [
                {"metric": {"cluster": cluster, "le": le}, "value": [now, "1"]}
                for cluster in self.counts
                for le in self.les
            ]
        elif found := re.fullmatch(r'rt_bucket\{.*cluster="(.*)"\}\[(\d+)s\]', asked):
            kind, result = "matrix", self.scrapes(found[1], now - int(found[2]), now)
        else:
            raise ValueError(asked)
        return {"status": "success", "data": {"resultType": kind, "result": result}}

    def scrapes(self, cluster, after, up_to):
        self.calls += 1
        if cluster in self.silent:
            return []

        # A scrape comes 9.75 s before each whole minute.
        minutes = range(math.floor((after + 9.75) / 60) + 1, math.floor((up_to + 9.75) / 60) + 1)
        series, totals = [], [0] * len(minutes)
        for le, count in zip(self.les, self.counts[cluster]):
            totals = [total + count * minute // 5 for total, minute in zip(totals, minutes)]
            series.append({
                "metric": {"__name__": "rt_bucket", "job": "web", "cluster": cluster, "le": le},
                "values": [[60 * m - 9.75, str(total)] for m, total in zip(minutes, totals)],
            })
        return series


def serve(port, monitors):
    """Serves each monitor under its name, in the background."""

    class Handler(http.server.BaseHTTPRequestHandler):
        protocol_version = "HTTP/1.1"
        disable_nagle_algorithm = True

        def do_GET(self):
            url = urllib.parse.urlsplit(self.path)
            query = dict(urllib.parse.parse_qsl(url.query))
            try:
                _, name, call = url.path.split("/", 2)
                reply = monitors[name].reply(call, query)
            except (KeyError, TypeError, ValueError):
                return self.send_error(404)
            body = json.dumps(reply).encode()
            self.send_response(200)
            self.send_header("Content-Length", str(len(body)))
            self.end_headers()
            self.wfile.write(body)

        def handle(self):
            try:
                super().handle()
            except ConnectionError:
                pass  # fleetp hangs up on a reply that's too large.

        def log_message(self, *_):
            pass

    class Server(http.server.ThreadingHTTPServer):
        request_queue_size = 64

    server = Server(("127.0.0.1", port), Handler)
    threading.Thread(target=server.serve_forever, daemon=True).start()


def demo_fleet(silent=()):
    """Twelve clusters. Those in iad are on both monitors, and fra-2 and sfo-1 have slow tails."""
    rng = random.Random(1)
    sites = {site: [f"{site}-{n}" for n in (1, 2, 3)] for site in ("ams", "fra", "iad", "sfo")}
    slow_share = {"fra-2": 0.09, "sfo-1": 0.04}
    times = {}
    for cluster in sum(sites.values(), []):
        share = slow_share.get(cluster, 0.004)
        times[cluster] = sorted(
            (260 if rng.random() < share else 40) * (0.5 + 1.5 * rng.random() ** 2)
            for _ in range(20_000)
        )

    def groups(name, *own):
        return {name: [c for site in own for c in sites[site]], **{s: sites[s] for s in own}}

    edges_a = [25, 50, 100, 150, 200, 250, 300, 400, 500, 1000]
    edges_b = [30, 60, 120, 160, 180, 240, 320, 480, 960]
    return times, {
        "a": Monitor(times, groups("atlantic", "ams", "fra", "iad"), edges_a, [100, 500], silent),
        "b": Monitor(times, groups("america", "iad", "sfo"), edges_b, [120, 480], silent),
        "prometheus": Prometheus({c: times[c] for c in times if c[:3] != "sfo"}, edges_a, silent),
    }


if __name__ == "__main__":
    serve(int(sys.argv[1]) if len(sys.argv) > 1 else 9100, demo_fleet(sys.argv[2:])[1])
    threading.Event().wait(600)
