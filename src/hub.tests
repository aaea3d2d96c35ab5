import sim
import system { FakeLog }
import ./outbox { messages_in }
import ./output { bytes_of }
import ./ticker

const timing: Timing = Timing { turn: 100ms, patience: 30s, grace: 2s, hold: 2m }

fn join(name: Str, players: PlayerCount) -> ClientId {
  shared_state.change(Shared, (state, tx) => state.join(edit tx, Join { name, players }))
    else panic("the lobby is for another size")
}

// What a client has been sent since the last call.
fn heard(id: ClientId) -> Text {
  mail = shared_state.change(Shared, (state, _) => state.take_mail(id))
  bytes_of(messages_in(mail)).utf8_lossy()
}

// Makes the next tick of this client's game panic, since a turn has to have a length.
fn Hub.sabotage(edit self, id: ClientId) {
  :seated(room, _) = @clients.at(id).place else panic("the game hasn't started")
  edit broken = @rooms.at_to_edit(room)
  broken.game =
    Game.new(broken.clients.map(_ => Random.bytes(key_size)), Timing { ..timing, turn: 0s })
}

test "a panic in one game's tick ends that game, and the others miss no turn"
    with Shared = new(timing), Log = FakeLog.new() {
  sim.allow_panics(1)
  earlier = join("earlier", 1)
  doomed = [join("doomed", 2), join("doomed", 2)]
  later = join("later", 1)
  waiting = join("lobby", 2)
  shared_state.change(Shared, (state, _) => state.sabotage(doomed[0]))
  for id in [earlier, doomed[0], doomed[1], later, waiting] { _ = heard(id) }

  _ = tasks.within(250ms, () => ticker.run(timing.turn))
  for id in doomed { expect heard(id) == "bye server-error\n" }
  for id in [earlier, later] { expect heard(id) == "ping\nturn 1 0\nturn 2 0\n" }
  expect heard(waiting) == ""
  expect Log.lines.count(line => line.contains("was ended")) == 1

  // Their connections may go on for a moment, and then leave nothing behind.
  for id in doomed {
    shared_state.change(Shared, (state, tx) => {
      state.handle(edit tx, id, :pong, Clock.monotonic())
      state.finish_upload(edit tx, id, 1, Snapshot.new([]))
      state.disconnect(edit tx, id)
    })
  }

  expect shared_state.read(Shared, state => (state.client_count(), state.room_ids().size)) == (3, 2)
}

test "a game that's ended by a panic leaves no key behind, and nobody waiting"
    with Shared = new(timing) {
  ids = [join("duel", 2), join("duel", 2)]
  waiting = shared_state.change(Shared, (state, tx) => {
    room = state.room_ids()[0]
    state.handle(edit tx, ids[1], :key, Clock.monotonic())
    id = state.rejoin(edit tx, state.rooms.at(room).game.keys()[1]) else panic("there's no seat")
    for _ in 0..2 { state.abort(edit tx, room) }  // It may have ended already.
    id
  })

  expect heard(ids[0]).ends_with("away 1\nbye server-error\n")
  expect heard(waiting) == "rejoining 1 2 100 0\nbye no-seat\n"
  expect shared_state.read(Shared, state => state.key_uses.is_empty())
}

fn leave(id: ClientId) {
  shared_state.change(Shared, (state, tx) => state.disconnect(edit tx, id))
}

test "mail doesn't pile up for a player who waits in a busy lobby" with Shared = new(timing) {
  patient = join("busy", 3)
  for _ in 0..3 { leave(join("busy", 3)) }
  expect heard(patient) == "waiting 1 3\n"
}

type Who = Int where 0 <= it < 16
type LobbyStep = arrive | depart(Who) | look(Who)

test "a lobby keeps each player at most one line, and it's up to date" (steps: List<LobbyStep>)
    with Shared = new(timing) {
  var present = List<ClientId>(), informed = Set<ClientId>()
  for step in steps {
    match step {
      :arrive if present.size < 15 => {
        present.push(join("busy", 16))
        informed = Set()
      }
      :depart(who) if not present.is_empty() => {
        leave(present.remove(who % present.size))
        informed = Set()
      }
      :look(who) if not present.is_empty() => {
        id = present[who % present.size]
        expect heard(id) == if informed.add(id) { "waiting {present.size} 16\n" } else { "" }
      }
      else => {}
    }
  }
}

// Runs the ticker for 3 s while `stall` holds the server up. Returns the times, in milliseconds, at
// which each of three games was sent a turn.
fn turn_times(stall: concurrent fn([ClientId])) -> List<List<Int>> {
  began = Clock.monotonic()
  players = ["a", "b", "c"].map(name => join(name, 1))
  watched = tasks.within(
    3s,
    () => tasks.all(
      () => ticker.run(timing.turn),
      () => stall(players),
      () => tasks.map(players, id => {
        var times = List<Int>()
        while wait_for_mail(id) {
          if heard(id).contains("turn ") { times.push((Clock.monotonic() - began).ms()) }
        }

        times
      }),
    ),
  )
  match watched {
    :whole(results) | :cut_short(results) => results.2
  }
}

fn wait_for_mail(id: ClientId) -> Bool { mail_signal(id).wait_until(forever, () => is_sending(id)) }

test "after a stall of 1 s, the second turn comes 100 ms after the first"
    with Shared = new(timing) {
  games = turn_times(_ => {
    _ = tasks.sleep(310ms)
    sim.block_core(1s)
  })

  for times in games { expect times[..6] == [100, 200, 300, 1310, 1410, 1510] }
}

type Offset = Int where 1 <= it <= 99  // in milliseconds after turn 2
type Length = Int where 0 <= it <= 350

// A timer may be a few milliseconds late without that being a stall. Sending the turns is work, and
// can't be told from a stall unless it takes longer than a turn.
test "a stall never shortens a turn, and costs no more than its own length" (
  offset: Offset,
  length: Length,
  is_in_send: Bool,
) with Shared = new(timing) {
  stall = if is_in_send { 106 + length } else { length }
  games = turn_times(players => {
    _ = tasks.sleep(200ms + Duration.from_ms(offset))
    if is_in_send { _ = mail_signal(players[0]).wait() }
    sim.block_core(Duration.from_ms(stall))
  })

  for times in games {
    for i in 1..times.size { expect times[i] - times[i - 1] >= 95 }
    expect times[19] <= 2000 + if stall > 5 { stall } else { 0 }
  }
}

type Stage = waiting | arriving | restoring
data Transfer { donor: ClientId, rejoiner: ClientId, stage: Stage = :waiting }

// Starts a game whose seat 0 is asked for a snapshot, to bring seat 1 back.
fn Hub.new_transfer(edit self, edit tx: Tx) -> Transfer {
  ids = List.filled_by(
    2,
    _ => @join(edit tx, Join { name: "duel", players: 2 }) else panic("wrong size"),
  )
  :seated(room, _) = @clients.at(ids[0]).place else panic("the game hasn't started")
  now = Clock.monotonic()
  @handle(edit tx, ids[1], :key, now)
  rejoiner = @rejoin(edit tx, @rooms.at(room).game.keys()[1]) else panic("there's no seat")
  @tick(edit tx, room, now)
  @handle(edit tx, ids[0], :sum(1, Snapshot.new([7]).checksum), now)
  Transfer { donor: ids[0], rejoiner }
}

// Takes a transfer a stage further if it can go on. Returns false once its restore has been sent.
fn Hub.advance(edit self, edit tx: Tx, edit transfer: Transfer, has_room: Bool) -> Bool {
  match transfer.stage {
    :waiting => if @queue_upload(transfer.donor, 1, has_room) {
      expect @begin_upload(transfer.donor, Upload { turn: 1, size: 1 })
      transfer.stage = :arriving
    }
    :arriving => {
      @finish_upload(edit tx, transfer.donor, 1, Snapshot.new([7]))
      expect heard_restore(@take_mail(transfer.rejoiner))
      transfer.stage = :restoring
    }
    :restoring => return not @take_mail(transfer.rejoiner).is_empty()
  }

  true
}

fn heard_restore(mail: [Run]) -> Bool { mail.any(run => run.message is :restore(_)) }

type Large = Int where 1 <= it <= 4

// In each round, every transfer may go on. There's always room for a small one, and never for a
// large.
test "large snapshots go one at a time and in order, however many small ones come" (
  large: Large,
  has_small: [Bool; 20],
) {
  var hub = Hub.new(timing), tx = Tx.for_test()
  var transfers = List.filled_by(large, _ => (hub.new_transfer(edit tx), false))
  began = transfers.map(entry => entry.0.donor)
  var finished = List<ClientId>()
  for round in 0..10 * large {
    if has_small[round % 20] { transfers.push((hub.new_transfer(edit tx), true)) }
    for (first, is_small) in replace(edit transfers, []) {
      var transfer = first
      if hub.advance(edit tx, edit transfer, has_room: is_small) {
        transfers.push((transfer, is_small))
      } else if not is_small {
        finished.push(transfer.donor)
      }
    }

    expect transfers.count(
      ((transfer, is_small)) => not is_small and transfer.stage is not :waiting
    ) <= 1
  }

  expect finished == began
}

test "an upload that there's room for goes beside another, unless an earlier one is waiting" {
  var hub = Hub.new(timing), tx = Tx.for_test()
  var transfers = List.filled_by(4, _ => hub.new_transfer(edit tx))
  for i, has_room in [false, false, true] { _ = hub.advance(edit tx, edit transfers[i], has_room) }
  _ = hub.advance(edit tx, edit transfers[0], has_room: false)
  _ = hub.advance(edit tx, edit transfers[3], has_room: true)
  expect transfers.map(transfer => transfer.stage) == [:restoring, :waiting, :arriving, :waiting]
}
