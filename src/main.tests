// These tests run the real main on a simulated network and clock.
import codec
import net
import runtime
import sha256
import tasks
import server/scenarios { checkpoint, close, send_sigterm, wait, write_bytes, write_bytes_until }
import ./bot { number }

// Turns are long, so that a test can do several things between two of them.
fn with_server(scenario: fn()) {
  scenarios.run(main, settings: ["--listen", "127.0.0.1:8090", "--turn-ms", "5000"], scenario)
}

// Sends text on the named connection, which stays open, and returns what arrives soon after.
fn send(connection: Str, text: Str) -> Text {
  write_bytes(connection, text, 100ms).bytes().utf8_lossy()
}

fn receive(connection: Str) -> Text { send(connection, "") }

// The line that reports a turn, for a player whose snapshot is `state`.
fn report(turn: Int, state: Str = "hp 9") -> Text {
  "sum {turn} {codec.hex(sha256.sha256(state))}\n"
}

fn ask_for_key(connection: Str) -> Text {
  keys = send(connection, "key\n").lines().filter_map(line => copy try line.strip_prefix("key "))
  keys.first() else panic("no key came")
}

test "a game starts when its lobby fills, and its name is then free" with scenarios {
  with_server(() => {
    expect send("a", "join duel 2\n") == "waiting 1 2\n"
    expect send("b", "join duel 3\n") == "bye wrong-size\n"
    expect send("c", "join duel 2\n") == "start 1 2 5000\ndelay 2\n"
    expect receive("a") == "start 0 2 5000\ndelay 2\n"
    expect send("d", "join duel 3\n") == "waiting 1 3\n"
  })
}

test "a player who leaves a lobby gives up their place" with scenarios {
  with_server(() => {
    _ = send("a", "join trio 3\n")
    expect send("b", "join trio 3\n") == "waiting 2 3\n"
    close("a")
    expect receive("b") == "waiting 1 3\n"
    close("b")
    expect send("c", "join trio 2\n") == "waiting 1 2\n"
  })
}

test "players who join at once each get a different seat" with scenarios {
  with_server(() => {
    replies = simulate(only: [], () => tasks.map_index(3, i => send("p{i}", "join trio 3\n")))
    for seat in 0..3 {
      expect replies.count(reply => reply.contains("start {seat} 3")) == 1
    }
  })
}

test "players who send at once all get the same turn, with each command once" with scenarios {
  with_server(() => {
    for i in 0..3 { _ = send("p{i}", "join trio 3\n") }
    _ = send("other", "join solo 1\n")
    _ = simulate(only: [], () => tasks.map_index(3, i => send("p{i}", "do 0 a\ndo 0 b\n")))
    wait(10s)
    for i in 0..3 {
      expect receive("p{i}")
        == "ping\nturn 1 0\nturn 2 6\ndo 0 a\ndo 0 b\ndo 1 a\ndo 1 b\ndo 2 a\ndo 2 b\n"
    }

    expect receive("other") == "ping\nturn 1 0\nturn 2 0\n"
  })
}

test "a command comes back exactly as it was sent" with scenarios {
  with_server(() => {
    text = each("  Say  Héllo ", " ", "left 0", "\\n \{}", "é".repeat(512))
    _ = send("a", "join solo 1\n")
    expect send("a", "do 0 {text}\n") == "queued 2\n"
    wait(10s)
    expect receive("a").ends_with("turn 2 1\ndo 0 {text}\n")
  })
}

test "a game goes on without a player whose connection drops" with scenarios {
  with_server(() => {
    _ = send("a", "join duel 2\n")
    _ = send("b", "join duel 2\n")
    close("a")
    wait(5s)
    expect receive("b") == "gone 0\nping\nturn 1 1\nleft 0\n"
  })
}

// Starts a game in which p0, p1 and so on have asked for their keys, and returns the keys.
fn start_with_keys(players: Int) -> List<Text> {
  for i in 0..players { _ = send("p{i}", "join keyed {players}\n") }
  List.filled_by(players, i => ask_for_key("p{i}"))
}

test "each seat has its own key, which is always the same" with scenarios {
  with_server(() => {
    keys = start_with_keys(3)
    expect send("p2", "key\n") == "key {keys[2]}\n"
    expect keys.all(key => codec.from_hex(key)?.size == 16) and Set.of(keys).size == 3
  })
}

test "the keys of four full games all differ, and have no byte in common" with scenarios {
  with_server(() => {
    for i in 0..64 { _ = send("p{i}", "join full 16\n") }
    keys = List.filled_by(64, i => codec.from_hex(ask_for_key("p{i}")) else panic("that's no key"))
    expect Set.of(keys).size == 64
    for at in 0..16 { expect keys.any(key => key[at] != keys[0][at]) }
  })
}

test "a lost connection leaves a seat away, but a bad line gives it up" with scenarios {
  with_server(() => {
    _ = start_with_keys(3)
    close("p1")
    reply = write_bytes("p2", each("hello\n", "x".repeat(3000)), 1s)
    expect reply.bytes() == "away 1\nbye bad-request\n" and reply.is_closed()
    wait(5s)
    expect receive("p0") == "away 1\ngone 2\nping\nturn 1 1\nleft 2\n"
  })
}

test "a key that's unknown, or whose seat or game is gone, gets no seat" with scenarios {
  with_server(() => {
    keys = start_with_keys(2)
    expect send("a", "rejoin {"0".repeat(32)}\n") == "bye no-seat\n"
    expect send("b", "rejoin\n") == "bye bad-request\n"
    expect send("p1", "leave\n") == "bye left\n"
    expect send("c", "rejoin {keys[1]}\n") == "bye no-seat\n"
    expect receive("p0") == "gone 1\n"
    close("p0")
    wait(100ms)
    expect send("d", "rejoin {keys[0]}\n") == "bye no-seat\n"
  })
}

test "a rejoin replaces the seat's connection, whose later commands aren't played" with scenarios {
  with_server(() => {
    keys = start_with_keys(2)
    expect send("p1", "do 0 a\ndo 0 b") == "queued 2\n"
    expect send("first", "rejoin {keys[1]}\n") == "rejoining 1 2 5000 1\n"
    expect send("p1", "\ndo 0 c\n") == "bye replaced\n"
    expect send("second", "rejoin {keys[1]}\n") == "rejoining 1 2 5000 1\n"
    expect send("first", "leave\n") == "bye replaced\n"
    wait(10s)
    expect receive("p0") == "away 1\nping\nturn 1 0\nturn 2 1\ndo 1 a\n"
    expect receive("second") == ""
  })
}

test "of several who send a key at once, one is left waiting and five are let in" with scenarios {
  with_server(() => {
    keys = start_with_keys(2)
    early = simulate(only: [], () => tasks.map_index(7, i => send("r{i}", "rejoin {keys[1]}\n")))
    replies = List.filled_by(7, i => early[i] + receive("r{i}"))
    expect replies.count(reply => reply == "rejoining 1 2 5000 0\n") == 1
    expect replies.count(reply => reply == "rejoining 1 2 5000 0\nbye replaced\n") == 4
    expect replies.count(reply => reply == "bye no-seat\n") == 2
    expect receive("p0") == "away 1\n"
  })
}

test "COUNT includes a command that was one too many" with scenarios {
  with_server(() => {
    keys = start_with_keys(2)
    expect send("p1", "do 0 a\n".repeat(129)) == "queued 2\n".repeat(128) + "refused\n"
    close("p1")
    expect send("a", "rejoin {keys[1]}\n") == "rejoining 1 2 5000 129\n"
  })
}

test "a shortage doesn't keep out a rejoin, and what it refused is in COUNT" with scenarios {
  with_server(() => {
    keys = start_with_keys(2)
    runtime.simulate_memory_shortage(true)
    expect send("p1", "do 0 a\n") == "refused\n"
    expect send("a", "join solo 1\n") == "bye full\n"
    expect send("b", "rejoin {keys[1]}\n") == "rejoining 1 2 5000 1\n"
  })
}

test "a player who speaks while waiting to rejoin gives up their seat" with scenarios {
  with_server(() => {
    keys = start_with_keys(2)
    runtime.simulate_memory_shortage(each(false, true))
    _ = send("a", "rejoin {keys[1]}\n")
    (line, reason) = each(("leave", "left"), ("do 0 a", "bad-request"), ("key", "bad-request"))
    expect send("a", "{line}\n") == "bye {reason}\n"
    wait(10s)
    expect receive("p0") == "away 1\ngone 1\nping\nturn 1 1\nleft 1\nturn 2 0\n"
  })
}

test "a game ends when nobody is present, even if someone is rejoining" with scenarios {
  with_server(() => {
    keys = start_with_keys(2)
    _ = send("a", "rejoin {keys[1]}\n")
    expect send("b", "rejoin {keys[0]}\n") == "bye no-seat\n"
    expect receive("p0") == "away 1\nbye replaced\n"
    expect receive("a") == "bye no-seat\n"
  })
}

test "a command that was cut off is sent again after a rejoin, and played once" with scenarios {
  with_server(() => {
    keys = start_with_keys(2)
    expect send("p1", "do 0 a\ndo 0 b\ndo 0 c") == "queued 2\nqueued 2\n"
    close("p1")
    wait(10s)
    expect send("a", "rejoin {keys[1]}\n") == "rejoining 1 2 5000 2\n"
    turn = "turn 2 2\ndo 1 a\ndo 1 b\n"
    expect send("p0", report(1)) == "away 1\nping\nturn 1 0\n{turn}upload 1\n"
    expect send("p0", "snapshot 1 4\nhp 9") == "back 1\n"
    expect receive("a") == "delay 2\nrestore 1 4\nhp 9{turn}"
    expect send("a", "{report(1)}do 0 c\n") == "agreed 1\nqueued 3\n"
    wait(10s)
    expect receive("p0") == "agreed 1\nturn 3 1\ndo 1 c\nturn 4 0\n"
    expect send("b", "rejoin {keys[1]}\n") == "rejoining 1 2 5000 3\n"
  })
}

test "a slow pong raises everyone's delay" with scenarios {
  with_server(() => {
    _ = send("a", "join duel 2\n")
    _ = send("b", "join duel 2\n")
    wait(11s)
    _ = send("a", "pong\n")
    wait(5s)
    expect receive("b").ends_with("delay 3\nturn 3 0\n")
    expect send("b", "do 3 attack\n") == "queued 6\n"
  })
}

// Answers a probe as if each seat's object 0 differed.
fn parts_for(turn: Int, seat: Int, round: Int) -> Text {
  "parts {turn} 0 {1 << (32 - 4 * round)} {seat}{" -".repeat(15)}\n"
}

// Has seats 0 and 2 of the players with this prefix go through a search of turn 1.
fn answer_probes(prefix: Str) {
  for round in 0..8 {
    for seat in [0, 2] { _ = send("{prefix}{seat}", parts_for(turn: 1, seat, round)) }
  }
}

// Seals turn 1 of a game in which p2's state isn't `good`, and goes on until p0 is asked for it.
fn play_until_upload(good: Str) {
  for i in 0..3 { _ = send("p{i}", "join trio 3\n") }
  wait(5s)
  for i, state in [good, good, "hp 8"] { _ = send("p{i}", "pong\n{report(1, state)}") }

  answer_probes("p")
  expect receive("p0").contains("found 1 2 0 0\nupload 1\n")
}

test "a diverged player is found out, and restored from a snapshot with any bytes" with scenarios {
  with_server(() => {
    good = "hp 9\r\nbye\n"
    play_until_upload(good)
    _ = send("p0", "snapshot 1 10\n{good[..3]}")
    _ = send("p0", good[3..])
    expect receive("p2").contains("restore 1 10\n{good}")
    expect send("p2", report(1, good)).contains("agreed 1\n")
  })
}

test "a restore has to be started on within a minute, whatever the patience" with scenarios {
  settings = ["--listen", "127.0.0.1:8090", "--turn-ms", "5000", "--patience", "10m"]
  scenarios.run(main, settings: settings, () => {
    good = "x".repeat(200_000)
    play_until_upload(good)
    _ = send("p0", "snapshot 1 {good.size}\n{good}")
    wait(55s)
    expect not receive("p1").contains("gone 2\n")
    wait(15s)
    expect receive("p1").contains("gone 2\n")
  })
}

test "a donor is sent each turn in the middle of a slow upload" with scenarios {
  with_server(() => {
    play_until_upload("hp 9")
    _ = send("p0", "snapshot 1 4\n")
    for i, piece in ["h", "p", " "] {
      wait(5s)
      expect send("p0", piece).ends_with("turn {i + 2} 0\n")
    }

    _ = send("p0", "9")
    expect receive("p2").contains("restore 1 4\nhp 9turn 2 0\n")
  })
}

test "a slow upload doesn't raise the delay, even if it's no longer wanted" with scenarios {
  with_server(() => {
    play_until_upload("hp 9")
    if each(false, true) { close("p2") }
    _ = send("p0", "snapshot 1 4\nhp")
    wait(15s)
    expect send("p0", " 9pong\n").contains("ping\n")
    wait(5s)
    heard = receive("p1")
    expect heard.ends_with("turn 5 0\n") and not heard.contains("delay")
  })
}

test "a donor who stops partway through an upload is told of their dismissal" with scenarios {
  with_server(() => {
    play_until_upload("hp 9")
    _ = send("p0", "snapshot 1 4\nhp")
    wait(40s)
    reply = write_bytes("p0", "", 1s)
    expect reply.bytes().ends_with("bye timeout\n") and reply.is_closed()
  })
}

test "a donor isn't taken for silent while the server is busy sending to them" with scenarios {
  with_server(() => {
    play_until_upload("hp 9")
    _ = send("p0", "snapshot 1 8388608\nhp")
    _ = send("p1", "do 1 {"x".repeat(1024)}\n".repeat(128))
    for _ in 0..12 { keep_up(["p1", "p2"]) }
    expect not write_bytes("p0", " 9", 1s).is_closed()
    keep_up(["p1", "p2"])
    expect not write_bytes("p0", "", 1s).is_closed()
  })
}

type Count = Int where 0 <= it <= 300
type Chatter = commands(Count) | keys(Count)

// Seat 0 reads nothing until the end, with a turn of 128 KB in its way. Before each of its answers,
// it makes some requests that need replies.
test "every answer counts as it arrives, whatever the server has yet to send" (
  chatter: [Chatter; 4],
) with scenarios {
  with_server(() => {
    deaf = net.connect("127.0.0.1", 8090)
    deaf.add("join trio 3\n")
    wait(100ms)
    for i in 1..3 { _ = send("p{i}", "join trio 3\n") }
    _ = send("p1", "do 0 {"x".repeat(1024)}\n".repeat(128))
    wait(10s)
    _ = send("p1", "pong\n{report(1)}{report(2)}")
    _ = send("p2", "pong\n{report(1)}{report(2, "hp 8")}")

    deaf.add("{lines_of(chatter[0])}{report(1)}{report(2)}")
    expect receive("p1") == "agreed 1\ndiverged 2\n"
    deaf.add(lines_of(chatter[1]))
    for round in 0..8 {
      _ = send("p2", parts_for(turn: 2, seat: 2, round))
      deaf.add(parts_for(turn: 2, seat: 0, round))
      wait(1ms)
    }

    expect receive("p1") == "found 2 2 0 0\n"
    deaf.add("{lines_of(chatter[2])}snapshot 2 4\nhp 9")
    expect receive("p2").ends_with("restore 2 4\nhp 9")
    deaf.add("{lines_of(chatter[3])}pong\nleave\n")
    expect receive("p1") == "gone 0\n"

    heard = read_to_end(deaf)
    expect heard.ends_with("bye left\n")
    expect heard.lines().filter_map(line => request_for(line)).join("")
      == chatter.map(requests => lines_of(requests)).join("")
  })
}

test "a client whose replies have piled up is read from again once it takes them" with scenarios {
  with_server(() => {
    client = net.connect("127.0.0.1", 8090)
    requests = "do 0 a\nkey\n".repeat(3000)
    client.add("join solo 1\n{requests}leave\n")
    wait(1s)
    expect read_to_end(client).lines().filter_map(line => request_for(line)).join("") == requests
  })
}

fn read_to_end(client: net.Conn) -> Text {
  var heard = List<u8>()
  while client.next() is some(bytes) { heard.append(bytes) }
  heard.utf8_lossy()
}

fn read_for(time: Duration, client: net.Conn) -> Text {
  var heard = List<u8>()
  tasks.limit_waits(time, () => while Net.read(client, edit heard, 1 << 20) is :ok(_) {})
  heard.utf8_lossy()
}

fn lines_of(chatter: Chatter) -> Text {
  match chatter {
    :commands(count) => "do 0 a\n".repeat(count)
    :keys(count) => "key\n".repeat(count)
  }
}

fn request_for(reply: Str) -> Text? {
  match reply.words().list() {
    ["queued", _] | ["refused"] => "do 0 a\n"
    ["key", _] => "key\n"
    else => none
  }
}

type Need = repair | rejoin
type Third = Int where 0 <= it < 3

// In each of three games, seat 2 needs a snapshot. The donors begin and finish in any order.
test "however short memory is, every repair and rejoin finishes" (
  needs: [Need; 3],
  first_to_begin: Third,
  first_to_finish: Third,
) with scenarios {
  with_server(() => {
    for i in 0..9 { _ = send("g{i / 3}p{i % 3}", "join trio 3\n") }
    keys = List.filled_by(3, game => ask_for_key("g{game}p2"))
    runtime.simulate_memory_shortage(true)
    wait(5s)
    for game, need in needs {
      if need is :rejoin {
        close("g{game}p2")
        _ = send("g{game}p2", "rejoin {keys[game]}\n")
      } else {
        _ = send("g{game}p2", report(1, "hp 8"))
      }

      for seat in 0..2 { _ = send("g{game}p{seat}", report(1)) }
      if need is :repair { answer_probes("g{game}p") }
    }

    for i in 0..3 {
      _ = send("g{(first_to_begin + i) % 3}p0", "snapshot 1 4\nhp")
    }

    for i in 0..3 { _ = send("g{(first_to_finish + i) % 3}p0", " 9") }
    wait(1s)
    for game in 0..3 {
      expect receive("g{game}p2").contains("restore 1 4\nhp 9")
      expect send("g{game}p2", report(1)).contains("agreed 1\n")
    }
  })
}

// Returns the connection of a player in another game, whose restore stays in memory until they've
// read it.
fn begin_slow_restore() -> net.Conn {
  snapshot = "x".repeat(1 << 20)
  for i in 0..2 { _ = send("q{i}", "join other 2\n") }
  reader = net.connect("127.0.0.1", 8090)
  reader.add("rejoin {ask_for_key("q1")}\n")
  wait(5s)
  _ = send("q0", "{report(1, snapshot)}snapshot 1 {snapshot.size}\n{snapshot}")
  wait(5s)
  reader
}

// p0 has sent all of its snapshot, but there's no room for it until the connection that's returned
// closes.
fn play_until_upload_waits() -> net.Conn {
  reader = begin_slow_restore()
  play_until_upload("hp 9")
  runtime.simulate_memory_shortage(true)
  _ = send("p0", "snapshot 1 4\nhp 9")
  reader
}

// Lets a turn pass, and has these players answer all that it brings.
fn keep_up(players: [Str]) {
  wait(5s)
  for player in players {
    var heard = receive(player)
    while not heard.is_empty() {
      heard = send(player, heard.lines().map(line => answer_to(line)).join(""))
    }
  }
}

fn answer_to(line: Str) -> Text {
  match line.words().list() {
    ["ping"] => "pong\n"
    ["turn", turn, _] => report(number(turn))
    ["gone" | "bye" | "restore", ..] => panic("a player was sent {line}")
    else => ""
  }
}

test "a donor whose upload waits for memory gets their turns, and isn't timed out" with scenarios {
  with_server(() => {
    reader = play_until_upload_waits()
    var restore = List<u8>()
    for _ in 0..each(1, 140) {
      keep_up(["p1", "p2"])
      _ = Net.read(reader, edit restore, 4096)
    }

    heard = receive("p0")
    expect heard.contains("turn 2 0\n") and not heard.contains("bye")

    if each(false, true) { Net.close(reader) } else { runtime.simulate_memory_shortage(false) }
    wait(1s)
    expect receive("p2").contains("restore 1 4\nhp 9turn 2 0\n")

    // From here on, the donor's silence is its own.
    wait(45s)
    expect receive("p0").ends_with("bye timeout\n")
  })
}

// Returns the connection of an odd player who has read nothing, with a turn of 128 KB in their way.
// Their search has ended, and q0 has been asked for a snapshot.
fn diverge_unread() -> net.Conn {
  for i in 0..2 { _ = send("q{i}", "join other 3\n") }
  odd = net.connect("127.0.0.1", 8090)
  odd.add("join other 3\nkey\n")
  wait(100ms)
  _ = send("q1", "do 0 {"x".repeat(1024)}\n".repeat(128))
  wait(10s)
  for i in 0..2 { _ = send("q{i}", "key\n{report(1)}") }
  odd.add(report(1, "hp 8"))
  for round in 0..8 {
    _ = send("q0", parts_for(turn: 1, seat: 0, round))
    odd.add(parts_for(turn: 1, seat: 2, round))
    wait(1ms)
  }

  expect receive("q0").contains("upload 1\n")
  odd
}

test "an upload waits for a restore that's still behind unread turns" with scenarios {
  with_server(() => {
    odd = diverge_unread()
    play_until_upload("hp 9")
    for i in 0..3 { _ = ask_for_key("p{i}") }
    runtime.simulate_memory_shortage(true)
    _ = send("q0", "snapshot 1 4\nhp 9")
    _ = send("p0", "snapshot 1 4\nhp 9")
    wait(5s)
    early = receive("p2")
    expect not early.contains("restore") and not early.contains("bye")

    expect read_for(1s, odd).contains("restore 1 4\nhp 9")
    heard = List.filled_by(3, i => receive("p{i}"))
    expect heard[2].contains("restore 1 4\nhp 9") and not heard.any(text => text.contains("bye"))
  })
}

test "an upload stops waiting for memory when it's no longer wanted" with scenarios {
  with_server(() => {
    reader = play_until_upload_waits()
    close("p2")
    wait(1s)
    expect send("p0", "do 1 attack\n").ends_with("agreed 1\nrefused\n")
    Net.close(reader)
  })
}

test "a donor who waits for memory can leave, and is told of a shutdown" with scenarios {
  with_server(() => {
    reader = play_until_upload_waits()
    close("p0")
    wait(1s)
    expect send("p1", "snapshot 1 4\nhp 9").ends_with("gone 0\nupload 1\n")
    send_sigterm()
    expect receive("p1").ends_with("bye shutdown\n")
    Net.close(reader)
  })
}

// A lobby has no patience to run out, so only the connection's own limits apply there.
test "an upload is cut off after a silent minute, or ten minutes in all" with scenarios {
  with_server(() => {
    (gap, pieces) = each((65s, 0), (55s, 10))
    _ = send("a", "join duel 2\nsnapshot 1 100\n")
    for _ in 0..pieces {
      wait(gap)
      expect not write_bytes("a", "x", 100ms).is_closed()
    }

    wait(gap)
    expect write_bytes("a", "", 100ms).is_closed()
  })
}

test "a line is cut off after a silent minute, or ten minutes in all" with scenarios {
  with_server(() => {
    (gap, pieces) = each((65s, 0), (55s, 10))
    _ = send("a", "join duel 2\ndo 0 ")
    for _ in 0..pieces {
      wait(gap)
      expect not write_bytes("a", "x", 100ms).is_closed()
    }

    wait(gap)
    expect write_bytes("a", "", 100ms).is_closed()
  })
}

test "a line may be left unfinished while its sender takes a slow turn" with scenarios {
  settings = ["--listen", "127.0.0.1:8090", "--turn-ms", "5000", "--patience", "10m"]
  scenarios.run(main, settings: settings, () => {
    _ = send("a", "join solo 1\n{"do 0 {"x".repeat(1024)}\n".repeat(128)}do 0 at")
    wait(65s)
    expect send("a", "tack\n").contains("queued 14\n")
  })
}

test "a snapshot that isn't wanted is skipped, and one that's too large is refused" with scenarios {
  with_server(() => {
    _ = send("a", "join solo 1\n")
    expect send("a", "snapshot 1 7\ndo 0 a\ndo 0 b\n") == "queued 2\n"
    expect send("a", "snapshot 1 8388609\n") == "bye bad-request\n"
  })
}

test "a silent player's connection is closed" with scenarios {
  with_server(() => {
    _ = send("a", "join solo 1\n")
    wait(45s)
    reply = write_bytes("a", "", 1s)
    expect reply.bytes().ends_with("bye timeout\n") and reply.is_closed()
  })
}

test "a player with a key may keep a game waiting for `--grace`, or else 2 s" with scenarios {
  (option, grace) = each(("", 2s), ("--grace 500ms", 500ms), ("--grace 10s", 10s))
  scenarios.run(main, settings: "--listen 127.0.0.1:8090 {option}".words().list(), () => {
    _ = send("a", "join duel 2\n")
    began = checkpoint().at
    _ = write_bytes("b", "join duel 2\nkey\n", 1ms)
    wait(200ms)
    _ = write_bytes_until("a", report(1), 20s, reply => reply.contains("away 1\n"))
    expect 0s <= Duration.from_ms(checkpoint().at - began) - (5s + grace) <= 300ms
    expect receive("b").ends_with("bye timeout\n")
  })
}

test "a connection that hasn't joined within a minute is closed" with scenarios {
  with_server(() => {
    piece = each("", "j")
    for _ in 0..3 {
      expect not write_bytes("a", piece, 100ms).is_closed()
      wait(25s)
    }

    expect write_bytes("a", "", 100ms).is_closed()
  })
}

test "a player can't give commands in a lobby" with scenarios {
  with_server(() => {
    expect send("a", "join duel 2\ndo 0 rush\n") == "waiting 1 2\nbye bad-request\n"
    expect send("b", "join duel 2\n") == "waiting 1 2\n"
  })
}

test "a bad line closes the connection" with scenarios {
  with_server(() => {
    reply = write_bytes("a", each("hello\n", "x".repeat(3000)), 1s)
    expect reply.bytes() == "bye bad-request\n"
    expect reply.is_closed()
  })
}

test "a line may have 2,048 bytes, however it ends and whenever its LF arrives" with scenarios {
  with_server(() => {
    key = start_with_keys(3)[0]
    (size, answer) = each((2048, "key {key}\n"), (2049, "bye bad-request\n"))
    line = "key".pad_end(size) + each("", "\r")
    is_lf_late = each(false, true)
    first = write_bytes("p0", if is_lf_late { line } else { line + "\n" }, 100ms)
    rest = if is_lf_late and not first.is_closed() { send("p0", "\n") } else { "" }
    expect first.bytes().utf8_lossy() + rest == answer
  })
}

test "a shutdown finishes a slow reader's turn first, but doesn't wait 4 s for it" with scenarios {
  with_server(() => {
    _ = send("a", "join solo 1\n")
    command = "do 0 {"x".repeat(1024)}\n"
    _ = send("a", command.repeat(128))
    wait(10s)
    (is_reading, is_dismissed) = each((true, false), (false, false), (false, true))
    if is_dismissed { wait(40s) }
    since = checkpoint()
    tasks.all(
      () => send_sigterm(),
      () => if is_reading {
        wait(1s)
        expect receive("a").ends_with("turn 2 128\n{command.repeat(128)}bye shutdown\n")
      },
    )

    expect since.exit_codes() == [0] and checkpoint().at - since.at < 4000
  })
}

test "a client that has stopped sending still gets its replies" with scenarios {
  with_server(() => {
    client = net.connect("127.0.0.1", 8090)
    client.add("join solo 1\ndo 0 a\n")
    Net.shutdown(client)
    expect read_to_end(client) == "start 0 1 5000\ndelay 2\nqueued 2\n"
  })
}

test "a shutdown tells the players, and doesn't wait for them" with scenarios {
  with_server(() => {
    _ = send("a", "join duel 2\n")
    since = checkpoint()
    send_sigterm()
    expect since.exit_codes() == [0]
    expect checkpoint().at - since.at < 1000
    expect receive("a") == "bye shutdown\n"
  })
}
