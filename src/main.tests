// These tests run the real main on a simulated network and clock.
import tasks
import server/scenarios { checkpoint, close, send_sigterm, write_bytes }

fn with_server(scenario: fn()) {
  scenarios.run(main, settings: ["--listen", "127.0.0.1:8090"], scenario)
}

// Sends text on the named connection, which stays open, and returns what arrives soon after.
fn send(connection: Str, text: Str) -> Text {
  write_bytes(connection, text, 100ms).bytes().utf8_lossy()
}

fn receive(connection: Str) -> Text { send(connection, "") }

test "a game starts when its lobby fills, and its name is then free" with scenarios {
  with_server(() => {
    expect send("a", "join duel 2\n") == "waiting 1 2\n"
    expect send("b", "join duel 3\n") == "bye wrong-size\n"
    expect send("c", "join duel 2\n") == "start 1 2\n"
    expect receive("a") == "start 0 2\n"
    expect send("d", "join duel 3\n") == "waiting 1 3\n"
  })
}

test "a player who leaves a lobby gives up their place" with scenarios {
  with_server(() => {
    _ = send("a", "join trio 3\n")
    expect send("b", "join trio 3\n") == "waiting 2 3\n"
    close("a")
    expect receive("b") == "waiting 1 3\n"
    close("b")
    expect send("c", "join trio 2\n") == "waiting 1 2\n"
  })
}

test "players who join at once each get a different seat" with scenarios {
  with_server(() => {
    replies = simulate(only: [], () => tasks.map_index(3, i => send("p{i}", "join trio 3\n")))
    for seat in 0..3 {
      expect replies.count(reply => reply.contains("start {seat} 3")) == 1
    }
  })
}

test "a bad line closes the connection" with scenarios {
  with_server(() => {
    reply = write_bytes("a", each("hello\n", "x".repeat(3000)), 1s)
    expect reply.bytes() == "bye bad-request\n"
    expect reply.is_closed()
  })
}

test "a shutdown tells the players, and doesn't wait for them" with scenarios {
  with_server(() => {
    _ = send("a", "join duel 2\n")
    since = checkpoint()
    send_sigterm()
    expect since.exit_codes() == [0]
    expect checkpoint().at - since.at < 1000
    expect receive("a") == "bye shutdown\n"
  })
}
