import tasks
import server/scenarios {
  FakeResponse, Peers, anonymous, becomes_true, checkpoint, kill, move_clock, run_command, set_peer,
  start, start_command, wait,
}
import ./testing/fake_simulator { FakeSimulator }
import ./testing/service {
  add_device, ann, register, wait_for_first_polls, wait_for_next_polls, with_server,
}

with scenarios, Peers = FakeSimulator {}

test "an address is registered once, however it's spelled" {
  with_server(() => {
    expect register("2001:DB8:0::1").text_at("ip") == "2001:db8::1"
    expect register("2001:db8::0:1").status() == 409
    expect register("10.0.0.1").status() == 201
    expect register("::ffff:10.0.0.1").status() == 409
  })
}

test "only an IP address can be registered" {
  with_server(() => {
    for ip in ["", "switch1", "10.0.0", "10.0.0.256", "010.0.0.1", "10.0.0.1/24", "../x"] {
      expect register(ip).status() == 400
    }
  })
}

test "when several engineers register an address at once, one of them adds it" {
  with_server(() => {
    statuses = simulate(only: [], () => tasks.map_index(3, _ => register("10.0.0.1").status()))
    expect statuses.sorted() == [201, 409, 409]
  })
}

fn shown(ip: Str, field: Str) -> Text { ann().get("/addresses/{ip}").text_at(field) }

test "an address is polled at once, and then on its schedule" {
  with_server(() => {
    Peers.answer("2001:db8::1", "x", [])
    since = checkpoint()
    expect register("2001:db8::1").text_at("status") == "pending"
    wait_for_first_polls()
    expect shown("2001:DB8::1", "status") == "answering" and shown("2001:db8::1", "device") == "x"
    wait(35s)
    expect since.outgoing_calls("GET").size == 4
    expect ann().get("/addresses/10.0.0.9").status() == 404
  })
}

test "POLL_INTERVAL sets the wait between polls, which is otherwise a minute" {
  with_server(() => {
    (setting, interval) = each(("1s", 1s), ("24h", 24h), ("", 1m))
    kill()
    start(["POLL_INTERVAL={setting}"])
    since = checkpoint()
    _ = register("10.0.0.1")
    expect becomes_true(1s, () => since.outgoing_calls("GET").size == 1)
    move_clock(interval - 1s)
    wait(700ms)
    expect since.outgoing_calls("GET").size == 1
    expect becomes_true(1s, () => since.outgoing_calls("GET").size == 2)
  })
}

test "no address waits longer than today's POLL_INTERVAL, whatever it was last polled under" {
  with_server(() => {
    (earlier, is_rolling) = (each("1s", "1m", "24h"), each(false, true))
    if not is_rolling { kill() }
    old_copy = start_command("PORT=9000 POLL_INTERVAL={earlier}")
    wait(1s)

    // In a rolling deploy, either copy may make each of these polls.
    ips = List.filled_by(20, n => "10.0.0.{n}")
    for n, ip in ips {
      if n % 2 == 0 { Peers.answer(ip, "x", []) }
      expect register(ip, ann().with_port(9000)).status() == 201
      wait(300ms)
    }

    wait_for_first_polls()
    old_copy.signal(:term)
    if not is_rolling { start([]) }
    for _ in 0..2 {
      since = checkpoint()
      wait_for_next_polls()
      expect ips.filter(ip => since.outgoing_calls("GET /devices/{ip}").is_empty()) == []
    }
  })
}

test "the service doesn't start with a POLL_INTERVAL outside its range" {
  with_server(() => {
    kill()
    for setting in ["0", "999ms", "24h1s", "7d", "-1s", "60", "soon"] {
      refused = run_command("POLL_INTERVAL={setting}")
      expect refused.exit_code == 2 and refused.stderr.contains("POLL_INTERVAL")
    }
  })
}

test "the service doesn't start without a simulator and tokens, and says which is missing" {
  with_server(() => {
    kill()
    for setting in ["SIMULATOR_URL=", "SIMULATOR_URL=nonsense", "ENGINEER_TOKENS="] {
      refused = run_command(setting)
      expect refused.exit_code == 2 and refused.stderr.contains(setting.cut('=').0)
    }
  })
}

test "an address that stops answering shows why and since when, until it answers again" {
  with_server(() => {
    add_device("10.0.0.1", "x", [])
    wait_for_first_polls()
    answered_at = shown("10.0.0.1", "last_answered_at")

    failure = each("unreachable", "bad_reply", "timed_out")
    match failure {
      "unreachable" => Peers.switch_off("10.0.0.1")
      "bad_reply" => Peers.garble("10.0.0.1")
      else => Peers.answer("10.0.0.1", "x", [], delay: 6s)
    }

    wait(16s)
    expect shown("10.0.0.1", "status") == "failing" and shown("10.0.0.1", "failure") == failure
    expect shown("10.0.0.1", "last_answered_at") == answered_at
      and shown("10.0.0.1", "device") == "x"

    Peers.answer("10.0.0.1", "x", [])
    wait_for_next_polls()
    expect shown("10.0.0.1", "status") == "answering"
    expect ann().get("/addresses/10.0.0.1").json_at("failure") == "null"
  })
}

test "devices that hang don't hold up one that answers" {
  with_server(() => {
    for n in 1..=20 { add_device("10.0.1.{n}", "slow", [], delay: 1m) }

    add_device("10.0.0.1", "x", [])
    wait_for_first_polls()
    expect shown("10.0.0.1", "status") == "answering"
  })
}

fn register_hung(count: Int) -> List<Text> {
  hung = List.filled_by(count, n => "10.1.{n / 256}.{n % 256}")
  for ip in hung { add_device(ip, "slow", [], delay: 1m) }

  hung
}

test "64 polls are made at once, and the rest wait their turn" {
  with_server(() => {
    since = checkpoint()
    _ = register_hung(70)
    wait(3s)
    expect since.outgoing_calls("GET").size == 64
    wait(4s)
    expect since.outgoing_calls("GET").size == 70
  })
}

// 64 at a time, a round of 300 takes 25 s, so some are always overdue and have to queue.
test "every address keeps being polled when far more hang than are polled at once" {
  set_time_limit(5m)
  with_server(() => {
    hung = register_hung(300)
    answering = List.filled_by(20, n => "10.0.0.{n}")
    for ip in answering { add_device(ip, "x", []) }

    for _ in 0..2 {
      since = checkpoint()
      wait(1m)
      expect (hung + answering).filter(ip => since.outgoing_calls("GET /devices/{ip}").is_empty())
        == []
    }

    // Waiting for a turn doesn't count toward a poll's five seconds.
    expect answering.all(ip => shown(ip, "status") == "answering")
  })
}

test "a poll that a crash cuts short is made again, and isn't counted against the device" {
  with_server(() => {
    add_device("10.0.0.1", "x", [], delay: 3s)
    wait_for_first_polls()
    kill()
    start([])
    expect becomes_true(1m, () => shown("10.0.0.1", "status") != "pending")
    expect shown("10.0.0.1", "status") == "answering"
  })
}

test "polling goes on after the database has been down" {
  with_server(() => {
    _ = register("10.0.0.1")
    wait_for_first_polls()
    set_peer("sql", :down)
    wait(30s)
    set_peer("sql", :ok)
    Peers.answer("10.0.0.1", "x", [])
    expect becomes_true(1m, () => ann().get("/addresses/10.0.0.1").contains("answering"))
  })
}

test "a poll that's asked once more still has 5 seconds in all" {
  with_server(() => {
    (delay_ms, failure) = each((2000, "unreachable"), (3000, "timed_out"), (4999, "timed_out"))
    Peers.replies["10.0.0.1"] = FakeResponse { status: 0, delay_ms }
    since = checkpoint()
    _ = register("10.0.0.1")
    expect becomes_true(1s, () => not since.outgoing_calls("GET").is_empty())
    wait(5100ms)
    expect shown("10.0.0.1", "failure") == failure
  })
}
