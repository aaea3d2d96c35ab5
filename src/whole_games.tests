// Whole games, both generated and written out, which Party checks against the rules.
import ./bot { Bot }
import ./party { Party, Step, Who }
import ./request { PlayerCount, Upload }

test "whatever happens in a game, its rules hold" (
  players: PlayerCount,
  steps: List<Step>,
  may_leave: Bool,
) {
  set_time_limit(120s)
  var party = Party.new(players, patience: 1_000_000)
  party.finish(
    steps.filter(
      step => step is not :act(_, :freeze) and (may_leave or step is not :act(_, :leave))
    )
  )
}

test "the rules hold as slow players are dismissed" (players: PlayerCount, steps: List<Step>) {
  set_time_limit(120s)
  var party = Party.new(players, patience: 10)
  party.finish(steps)
}

// Few generated steps lead as far as an upload, so these games begin in the middle of a repair.
test "the rules hold whatever happens during a repair" (
  players: PlayerCount,
  odd: Who,
  ticks: Who,
  steps: List<Step>,
) {
  set_time_limit(120s)
  var party = Party.new(players, patience: 30)
  party.step(:act(odd, :corrupt(1)))
  party.play(ticks % 11, none)
  party.finish(steps)
}

type Gap = Int where 1 <= it <= 50

// Two of the bots go wrong four times, with these gaps. The steps begin during the first one's last
// repair.
test "the rules hold when copies keep going wrong" (
  players: PlayerCount,
  faulty: [(Who, [Gap; 4]); 2],
  in_step: Bool,
  ticks: Who,
  steps: List<Step>,
) {
  set_time_limit(120s)
  var party = Party.new(players, patience: 30)
  for (who, own_gaps) in faulty {
    gaps = if in_step { faulty[0].1 } else { own_gaps }
    party.bots[who % players].faulty_turns = List.filled_by(4, i => gaps[..i + 1].sum())
  }

  party.play(faulty[0].1.sum() + ticks, none)
  party.finish(steps + List.filled(25, Step.run))
}

type SnapshotSize = Int where 32 <= it <= 200_000

// `time_out` doesn't hold the time that a bot spends on a snapshot against it. The games begin just
// before an upload or a restore, or during one.
test "nobody is timed out because of a snapshot that moves at 64 KiB a second" (
  snapshot_size: SnapshotSize,
  is_slow: [Bool; 5],
  odd: Who,
  ticks: Who,
  steps: List<Step>,
) {
  set_time_limit(120s)
  var party = Party.new(5, patience: 5)
  for who in 0..5 {
    party.bots[who] = Bot { snapshot_size, speed: if is_slow[who] { 64 << 10 } else { none } }
  }

  party.step(:act(odd, :corrupt(1)))
  party.play(8 + 2 * ticks, none)
  party.finish(steps)
}

test "a suspect's time starts again when a new witness restarts the search" {
  var party = Party.new(3, patience: 30)
  party.step(:act(0, :corrupt(1)))
  party.play(2, none)
  party.finish([:act(1, :leave), :act(0, :freeze)])
}

test "only a wanted upload takes memory, and a donor who leaves partway gives it back" {
  var party = Party.new(3, patience: 30)
  party.step(:act(2, :corrupt(1)))
  party.play(9, none)
  upload = Upload { turn: 1, size: 100 }
  expect not party.hub.begin_upload(party.ids[1], upload)
  expect party.hub.begin_upload(party.ids[0], upload)
  expect party.hub.uploads.bytes() == 100
  party.leave(0)
  expect party.hub.uploads.bytes() == 0
  party.finish([])
}

// Three players have a patience of 1 s. Seat 2 diverged at turn 10, and seat 0 has just been asked.
fn asked_to_upload(snapshot_size: Size, speeds: [Size?]) -> Party {
  var party = Party.new(3, patience: 10)
  for who, speed in speeds { party.bots[who] = Bot { snapshot_size, speed } }
  party.diverge(2, turn: 10)
  _ = party.play_until(0, "upload 10")
  party
}

test "a snapshot of 256 KiB may take 2 s to upload or to download" {
  slow: Size? = 128 << 10
  var party = asked_to_upload(262_144, each([slow, none, none], [none, none, slow]))
  expect 20 <= party.play_until(0, "agreed 10") <= 23
  party.play(60, none)
  expect party.was_sent(2, "restore 10 262144")
  for who in 0..3 {
    expect party.was_sent(who, "agreed 10") and party.bots[who].is_present()
  }
}

test "a donor who stops partway has 1 s, and another for each 64 KiB, rounded up" {
  (size, seconds) = each((32, 2), (65_536, 2), (65_537, 3), (262_144, 5))
  var party = asked_to_upload(size, [1, none, none])
  party.play(1, none)
  party.act(0, :freeze)
  _ = party.play_until(0, "bye timeout")
  expect party.ticks - party.bots[0].sent_at["upload 10"] == 10 * seconds
  expect party.was_sent(1, "upload 10")
}

test "a player who never loads their restore has just as long" {
  var party = asked_to_upload(262_144, [none, none, 1])
  party.act(2, :freeze)
  _ = party.play_until(2, "bye timeout")
  first_tick = party.bots[2].sent_at["restore 10 262144"] + 1  // It was sent between two ticks.
  expect party.ticks - first_tick == 50
}

test "a snapshot earns nothing for what's asked after it, or by being sent twice" {
  var party = asked_to_upload(262_144, [none, none, none])
  party.play(2, none)
  who = each(0, 2)
  _ = party.hub.begin_upload(party.ids[who], Upload { turn: 10, size: 262_144 })
  party.act(who, :freeze)
  expect party.play_until(who, "bye timeout") == 12
}

test "an upload earns its time even if the odd player has left before it begins" {
  var party = Party.new(3, patience: 10)
  party.bots = List.filled(3, Bot { snapshot_size: 262_144, speed: 64 << 10 })
  party.diverge(2, turn: 10)
  party.play(9, none)
  party.leave(2)
  party.read(0)
  expect party.was_sent(0, "upload 10") and party.was_sent(0, "agreed 10")
  expect not party.bots[0].is_uploading
  party.finish([])
  expect not party.was_sent(0, "bye timeout")
}

test "an answer keeps the time that it earned from each of two uploads" {
  var party = Party.new(3, patience: 20)
  party.bots = List.filled(3, Bot { snapshot_size: 250_000 })
  party.bots[0].ignores_pings = true
  party.bots[2].faulty_turns = [3, 6]
  _ = party.play_until(0, "bye timeout")
  expect party.was_sent(0, "upload 3") and party.was_sent(0, "upload 6")
  expect party.bots[2].restored_to == [3, 6]

  first_tick = party.bots[0].sent_at["ping"] + 1
  expect 100ms * (party.ticks - first_tick) == 2s + 4s + 4s
}

test "a snapshot that wasn't asked for earns no time" {
  var party = Party.new(3, patience: 10)
  party.play(10, none)
  _ = party.hub.begin_upload(party.ids[0], Upload { turn: 10, size: 262_144 })
  party.act(0, :freeze)
  expect party.play_until(0, "bye timeout") == 12
}

// Seat 2 of three goes wrong in these turns, and has been restored to the first three.
fn after_three_restores(faulty_turns: [Int]) -> Party {
  var party = Party.new(3, patience: 10)
  party.bots[2].faulty_turns = faulty_turns
  for turn in faulty_turns[..3] { _ = party.play_until(2, "restore {turn} 32") }
  party
}

test "a copy that keeps going wrong is searched a fourth time, and then dismissed" {
  var party = after_three_restores([10, 11, 12, 13])
  party.play(20, none)
  for who in 0..3 {
    expect party.was_sent(who, "diverged 13") and party.was_sent(who, "found 13 2 0 77")
    expect not party.was_sent(who, "upload 13")
  }

  expect party.was_sent(2, "bye unstable") and party.departures_played(2) == 1
  for who in 0..2 {
    expect party.was_sent(who, "gone 2") and party.was_sent(who, "agreed 13")
  }
}

test "a restore counts against a player for 100 turns" {
  (turn, outcome) = each((110, "bye unstable"), (111, "restore 111 32"))
  var party = after_three_restores([10, 20, 30, turn])
  _ = party.play_until(0, "agreed {turn}")
  expect party.was_sent(2, outcome)
}

test "nobody is unstable without a majority against them" {
  var party = after_three_restores([10, 20, 30, 40])
  party.diverge(1, turn: 40, object: 0)
  party.play(60, none)
  for who in 0..3 {
    expect party.was_sent(who, "paused 40") and party.bots[who].is_present()
  }
}
