// A client for generated games. It knows only what README.md says of the protocol.
import codec
import sha256

pub const object_ids: List<Int> = [0, 77, 0xffff_ffff]

pub type World = List<u64>  // a value for each of `object_ids`

const forged: World = [1 << 60, 0, 0]

// A message in either direction: its first line, and whatever follows that. A slow snapshot holds
// up all that's behind it for `ticks_left`.
pub data Frame { line: Text, body: List<u8> = [], ticks_left: Int = 0 }

pub data Command { turn: Int, text: Text }

// An absent bot may be away or have left. Only what the others are told says which.
pub type Presence = present | absent | rejoining

pub data Bot {
  world: World = [0, 0, 0],
  history: List<World> = [[0, 0, 0]],  // the world after each turn, from turn 0
  snapshot_size: Size = 32,
  speed: Size? = none,  // of a snapshot that it's asked for or sent, in bytes a second
  checksums: Map<World, Text> = Map(),  // Large snapshots are slow to hash.
  sent_at: Map<Text, Int> = Map(),  // the tick at which the server first sent it each line
  incoming: List<Frame> = [],
  outgoing: List<Frame> = [],
  unanswered: List<Command> = [],  // each with the turn that was seen
  promised: List<Command> = [],    // each with the turn that will play it
  disputed: Int = 0,               // the turn of the last `diverged` that it was sent
  restored_to: List<Int> = [],
  is_uploading: Bool = false,
  presence: Presence = :present,
  was_absent: Bool = false,
  key: Text = "",
  rejoins: Int = 0,
  rejoined_at: Int = 0,            // the turn that it last came back to
  answers: Int = 0,                // how many of its commands were queued or refused
  absent: Map<Int, Text> = Map(),  // what it was last told of each seat that's away or gone
  lines: List<Text> = [],          // the first line of all that the server has sent it
  was_corrupted: Bool = false,
  faulty_turns: List<Int> = [],  // Object 77 goes wrong whenever it plays one of these.
  is_liar: Bool = false,         // It answers `upload` with a false snapshot.
  ignores_pings: Bool = false,
  is_frozen: Bool = false,  // It will never read or write again.
  caught_up_at: Int = 0,    // the last tick when it owed nothing, plus those spent on snapshots
  is_paused: Bool = false,
  agreed: Int = 0,
  delay: Int = 0,
}

pub fn number(word: Str) -> Int { word.to_int() else panic("{word} isn't a number") }

pub fn world_in(snapshot: [u8]) -> World {
  List.filled_by(object_ids.size, i => snapshot.be64(8 * i) else panic("bad snapshot"))
}

fn Bot.snapshot_of(self, world: World) -> List<u8> {
  var snapshot = List<u8>()
  for value in world { snapshot.put_be64(value) }
  snapshot.grow_to(@snapshot_size, 0)
  snapshot
}

// How many ticks of 100 ms a snapshot takes on this bot's link.
pub fn Bot.transfer_ticks(self) -> Int {
  if @speed is some(speed) { (10 * @snapshot_size).ceil_div(speed) } else { 0 }
}

pub fn Bot.is_present(self) -> Bool { @presence is :present }

pub fn Bot.turn(self) -> Int { @history.size - 1 }

pub fn Bot.restores_before(self, turn: Int) -> Int {
  @restored_to.count(restored => 1 <= turn - restored <= 100)
}

pub fn Bot.command(edit self, text: Str) {
  @unanswered.push(Command { turn: @turn(), text })
  @say("do {@turn()} {text}")
}

pub fn Bot.hear(edit self, frame: Frame) {
  match frame.line.words().list() {
    ["ping"] if not @ignores_pings => @say("pong")
    ["delay", turns] => @delay = number(turns)
    ["queued", turn] => @promised.push(Command { ..@take_unanswered(), turn: number(turn) })
    ["refused"] => _ = @take_unanswered()
    ["key", key] => @key = key
    ["away", seat] => @absent[number(seat)] = "away"
    ["gone", seat] => @absent[number(seat)] = "gone"
    ["back", seat] => _ = @absent.swap_remove(number(seat))
    ["turn", _, _] => {
      for line in frame.body.utf8_lossy().lines() { @world[line.size % 3] += 1 }
      if @faulty_turns.has(@turn() + 1) {
        @world[1] += 1
        @was_corrupted = true
      }

      @finish_turn()
    }
    ["probe", turn, first, size] => {
      parts = parts_of(@history[number(turn)], number(first), number(size))
      @say("parts {turn} {first} {size} {parts.join(" ")}")
    }
    ["upload", turn] => {
      world = if @is_liar { forged } else { @history[number(turn)] }
      @upload(number(turn), world, @transfer_ticks())
    }
    ["restore", turn, _] => {
      @world = world_in(frame.body)
      @history.truncate(number(turn))
      @finish_turn()
    }
    ["paused", _] => @is_paused = true
    ["agreed", turn] => {
      @agreed = number(turn)
      @is_paused = false
    }
    else => {}
  }
}

fn Bot.take_unanswered(edit self) -> Command {
  @answers += 1
  @unanswered.remove(0)
}

// All that's on the link is lost. The answers among it are noted, to check COUNT and the turns by.
pub fn Bot.lose_link(edit self) {
  for frame in replace(edit @incoming, []) {
    if frame.line.starts_with("queued") or frame.line == "refused" { @hear(frame) }
  }

  @outgoing = []
  @is_uploading = false
  @is_frozen = false
}

// Takes up a game whose agreed states were `history`, and sends the commands after COUNT again.
pub fn Bot.come_back(edit self, history: [World]) {
  @history = history
  @agreed = @turn() - 1
  @presence = :present
  @is_paused = false
  @absent = Map()
  @outgoing = @unanswered.map(command => Frame { line: "do {command.turn} {command.text}" })
}

// Sends a snapshot of the last agreed turn, as if an earlier `upload` were only now answered.
pub fn Bot.upload_late(edit self) { @upload(@agreed, @history[@agreed], 0) }

// Lets a tick pass for the snapshots that are on its link, and returns whether there are any.
pub fn Bot.move_snapshots(edit self) -> Bool {
  is_receiving = move_first(edit @incoming)
  is_sending = move_first(edit @outgoing)
  is_receiving or is_sending
}

fn move_first(edit frames: List<Frame>) -> Bool {
  if frames.is_empty() or frames[0].ticks_left == 0 { return false }
  frames[0].ticks_left -= 1
  true
}

fn Bot.upload(edit self, turn: Int, world: World, ticks_left: Int) {
  body = @snapshot_of(world)
  @outgoing.push(Frame { line: "snapshot {turn} {body.size}", body, ticks_left })
}

pub fn Bot.say(edit self, line: Str) { @outgoing.push(Frame { line }) }

fn Bot.finish_turn(edit self) {
  @history.push(@world)
  if not @checksums.has(@world) {
    @checksums[@world] = codec.hex(sha256.sha256(@snapshot_of(@world)))
  }

  @say("sum {@turn()} {@checksums[@world]}")
}

fn parts_of(world: World, first: Int, size: Int) -> List<Text> {
  var parts = List.filled(16, Text() + "-")
  for i, id in object_ids {
    if 0 <= id - first < size { parts[(id - first) * 16 / size].add("{world[i]},") }
  }

  parts
}
