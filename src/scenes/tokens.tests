// Where the monitors' tokens go, and where they mustn't.
import server/scenarios { FakeResponse, Peers, checkpoint, peer_address, run_command, set_peer }
import ../fake_monitors { Servers }
import ../fake_prometheus { steady }
import ../main { fleetp_on_prometheus_and_idle, monitor_options, with_monitors }
import ../sample_fleets { one_cluster, requests, sample_fleet }
import ../samples { names }

with scenarios

with Peers = Servers { fleet: sample_fleet() }

test "each monitor gets its own token on every call, and no other" {
  with_monitors(() => {
    (token_a, token_b) = (each("", "secret-a"), each("", "secret-b"))
    Peers.fail_first(1, FakeResponse { status: 503 })
    start = checkpoint()
    tokens = "FLEETP_TOKEN_A={token_a} FLEETP_TOKEN_B={token_b}"
    expect run_command("{tokens} {monitor_options()} --target 500ms").exit_code == 0

    calls = start.outgoing_calls("")
    expect Set.of(calls.map(call => call.peer)) == names("a b")
    for call in calls {
      token = if call.peer == "a" { token_a } else { token_b }
      expect token == "" or call.header("authorization") == "Bearer {token}"
      expect call.text.count("secret") == Int(token != "")
      expect call.text.lower_ascii().count("authorization") == Int(token != "")
    }
  })
}

test "a token doesn't go to the other monitor, even if that's on the same server" {
  with_monitors(() => {
    set_peer("a", :status(404))
    start = checkpoint()
    monitors = "--monitor-a {peer_address("a")}/one --monitor-b {peer_address("a")}/two"
    _ = run_command("FLEETP_TOKEN_A=s3cret {monitors} --target 500ms")
    expect start.outgoing_calls("")
        .map(call => (call.contains("/one/"), call.contains("s3cret")))
        .sorted()
      == [(false, false), (true, true)]
  })
}

test "a token doesn't follow a redirect, and isn't printed when a monitor repeats it" {
  with_monitors(() => {
    Peers.watch(one_cluster(requests(100, 0, 0), [100]))
    Peers.fail_first(2, FakeResponse {
      status: each(200, 302, 401, 503),
      headers: [("location", "{peer_address("b")}/histogram?token=s3cret")],
      body: each("s3cret", `{"start":"s3cret"}`, `{"s3cret":1}`),
    })

    start = checkpoint()
    run = run_command("FLEETP_TOKEN_A=s3cret {monitor_options()} --target 500ms")
    expect run.exit_code == 3 and not (run.stdout + run.stderr).contains("s3cret")
    expect start.outgoing_calls("").all(call => call.peer == "a" or not call.contains("s3cret"))
  })
}

test "a token that's unusable, or for plain http off this machine, exits with 2 before any call" {
  with_monitors(() => {
    (own, other, variable) = each(("a", "b", "FLEETP_TOKEN_A"), ("b", "a", "FLEETP_TOKEN_B"))
    (token, url) = each(
      ("s3cret", Text("http://monitor.example")),
      ("s3cret\nx-forged: 1", peer_address(own)),
      (" s3cret", peer_address(own)),
      ("Bearer s3cret", peer_address(own)),
    )
    start = checkpoint()
    monitors = "--monitor-{own} {url} --monitor-{other} {peer_address(other)}"
    run = run_command("{variable}='{token}' {monitors} --target 500ms")
    expect run.exit_code == 2 and run.stdout == "" and start.outgoing_calls("").is_empty()
    expect run.stderr.contains(variable) and not run.stderr.contains("s3cret")
  })
}

test "a token isn't printed when Prometheus repeats it" {
  with_monitors(() => {
    matrix = `{"status":"success","data":{"resultType":"matrix","result":[`
    Peers.fail_first(1, FakeResponse {
      status: each(200, 401),
      body: each(
        Text(`{"status":"error","errorType":"s3cret","error":"bad token s3cret"}`),
        Text(`{"status":"success","warnings":["s3cret expires soon"]}`),
        Text(`{"status":"s3cret"}`),
        matrix.replace("matrix", "s3cret") + "]\}\}",
        matrix + `{"metric":{"cluster":"s3cret","le":"1"},"values":[]}]}}`,
        matrix + `{"metric":{"cluster":"x","le":"s3cret"},"values":[]}]}}`,
        matrix + `{"metric":{"s3cret":1},"values":[]}]}}`,
      ),
    })

    run = fleetp_on_prometheus_and_idle(steady())
    expect run.stdout.contains("Didn't answer: x\n")
    expect not (run.stdout + run.stderr).contains("s3cret")
  })
}
