// The state that all connections share: the lobbies, the games, and what each client has yet to be
// sent.
import shared_state { SharedState, Table, Tx, Visitor }
import tasks
import ./game { Game, Timing }
import ./message { Farewell, Message, Welcome }
import ./outbox { Outbox, Run }
import ./pass { SeatKey, key_size, max_uses }
import ./request { Join, PlayerCount, Request, Upload }
import ./snapshot { Snapshot }
import ./turns { Seat }
import ./uploads { UploadLine }

pub shared port Shared = SharedState<Hub>

const mail_added = tasks.Notify.new()
const client_dismissed = tasks.Notify.new()

// Ids count up, and are never used again.
pub type ClientId = Int
pub type RoomId = Int

// A client that's dismissed stays here until its task has sent the last of its mail.
type Place =
  | lobby(name: Text)
  | seated(room: RoomId, seat: Seat)
  | rejoining(room: RoomId, seat: Seat)
  | dismissed

data Client { place: Place, outbox: Outbox = Outbox.new() }
data Lobby { players: PlayerCount, clients: List<ClientId> = [] }
data Room { game: Game, clients: List<ClientId> }  // The latest client of each seat.

pub type Hub {
  timing: Timing,
  clients: Table<ClientId, Client> = Table(),
  lobbies: Table<Text, Lobby> = Table(),
  rooms: Table<RoomId, Room> = Table(),

  // There's a row for each use that a key has left. A rejoin trades one for its client's row, since
  // a change that adds rows panics when memory is very short.
  key_uses: Table<(SeatKey, Int), RoomId> = Table(),
  last_id: Int = 0,
  pub readonly uploads: UploadLine = UploadLine.new(),
  pub readonly held_seats: Int = 0,  // the sum over all games
}

fn Hub.visit_tables(edit self, edit visitor: Visitor) {
  @clients.visit(edit visitor)
  @lobbies.visit(edit visitor)
  @rooms.visit(edit visitor)
  @key_uses.visit(edit visitor)
}

pub fn Hub.new(timing: Timing) -> Hub { Hub { timing } }

pub fn new(timing: Timing) -> SharedState<Hub> {
  shared_state.new(Hub.new(timing), Hub.visit_tables)
}

// Puts a new client in the named lobby, and starts the game if that fills it. Returns none if the
// lobby is for another number of players.
pub fn Hub.join(edit self, edit tx: Tx, join: Join) -> ClientId? {
  id = @new_id()
  edit lobby = @lobbies.get_or_insert(join.name, Lobby { players: join.players })
  if lobby.players != join.players { return none }
  lobby.clients.push(id)
  is_full = lobby.clients.size == lobby.players

  @clients.put(id, Client { place: :lobby(join.name) })
  if is_full { @start_game(edit tx, join.name) } else { @announce_lobby(edit tx, join.name) }
  id
}

// Gives a new client the seat that this key is for. Returns none if there's no such seat.
pub fn Hub.rejoin(edit self, edit tx: Tx, key: SeatKey) -> ClientId? {
  use = try uses_of([key]).first_where(row => @key_uses.has(row))
  room = @key_uses.at(use)
  var answer: Welcome? = none
  @change_game(edit tx, room, (edit game) => answer = game.rejoin(key))
  welcome = try answer

  id = @new_id()
  @key_uses.remove(use)
  @clients.put(id, Client { place: :rejoining(room, welcome.seat) })
  @send(edit tx, id, :rejoining(welcome))
  @rooms.at_to_edit(room).clients[welcome.seat] = id
  id
}

pub fn Hub.handle(edit self, edit tx: Tx, id: ClientId, request: Request, now: MonotonicTime) {
  match @clients.at(id).place {
    :lobby(name) => {
      @leave_lobby(edit tx, name, id)
      @dismiss(edit tx, id, :bad_request)
    }
    :seated(room, seat) =>
      @change_game(edit tx, room, (edit game) => game.handle(seat, request, now))
    :rejoining(room, seat) =>
      @change_game(edit tx, room, (edit game) => game.interrupt_wait(seat, request))
    :dismissed => {}
  }
}

pub fn Hub.wants_snapshot(self, id: ClientId, turn: Size) -> Bool {
  @clients.at(id).place is :seated(room, seat) and @rooms.at(room).game.wants_snapshot(seat, turn)
}

// Returns whether an upload may begin now. If not, it keeps its place in line, and nothing is read
// from this client until `begin_upload`.
pub fn Hub.queue_upload(edit self, id: ClientId, turn: Size, has_room: Bool) -> Bool {
  if not @wants_snapshot(id, turn) { return true }
  @uploads.join(id)
  may_begin = @uploads.may_begin(
    id,
    has_room,
    () => @clients.any((_, client) => client.outbox.holds_restore()),
  )
  if not may_begin { @set_upload_queued(id, true) }
  may_begin
}

// Returns whether the snapshot is wanted. If so, it counts in `uploads` until it has arrived.
pub fn Hub.begin_upload(edit self, id: ClientId, upload: Upload) -> Bool {
  @set_upload_queued(id, false)
  if @clients.at(id).place is :seated(room, seat) {
    @rooms.at_to_edit(room).game.begin_upload(seat, upload)
  }

  is_wanted = @wants_snapshot(id, upload.turn)
  if is_wanted { @uploads.begin(id, upload.size) } else { @uploads.leave(id) }
  is_wanted
}

// `snapshot` is none if it wasn't wanted, and was skipped.
pub fn Hub.finish_upload(edit self, edit tx: Tx, id: ClientId, turn: Size, snapshot: Snapshot?) {
  @uploads.leave(id)
  :seated(room, seat) = @clients.at(id).place else return
  @change_game(edit tx, room, (edit game) => {
    game.end_upload(seat)
    if snapshot is some(kept) { game.take_snapshot(seat, turn, kept) }
  })
}

pub fn Hub.client_count(self) -> Int { @clients.size() }

// A seat that's held keeps the place of the connection that will come back to it.
pub fn Hub.places_taken(self) -> Int { @client_count() + @held_seats }

pub fn Hub.room_ids(self) -> List<RoomId> { @rooms.keys() }

// Does nothing if the game has ended since its id was listed.
pub fn Hub.tick(edit self, edit tx: Tx, room: RoomId, now: MonotonicTime) {
  if @rooms.has(room) { @change_game(edit tx, room, (edit game) => game.tick(now)) }
}

// Ends a game that the server can't go on with.
pub fn Hub.abort(edit self, edit tx: Tx, room: RoomId) {
  for id in @clients.keys_where((_, client) => client.place is :seated(at, _) and at == room) {
    @dismiss(edit tx, id, :server_error)
  }

  if @rooms.has(room) { @end_game(edit tx, room) }
}

// Gives up the place of a client who will send nothing more. Their mail is kept, to be sent.
pub fn Hub.hang_up(edit self, edit tx: Tx, id: ClientId) {
  place = @clients.at(id).place
  match place {
    :lobby(name) => @leave_lobby(edit tx, name, id)
    :seated(room, seat) => @change_game(edit tx, room, (edit game) => game.disconnect(seat))
    :rejoining(room, seat) => @change_game(edit tx, room, (edit game) => game.stop_waiting(seat))
    :dismissed => {}
  }

  @uploads.leave(id)
  @mark_dismissed(edit tx, id)
}

// Forgets a client whose connection has ended.
pub fn Hub.disconnect(edit self, edit tx: Tx, id: ClientId) {
  @hang_up(edit tx, id)
  @clients.remove(id)
}

// Wakes the task that writes to a client, when there's something to send or there never will be.
pub fn mail_signal(id: ClientId) -> tasks.Notify { mail_added.derive(id) }

// Wakes the task that reads from a client, when it should stop.
pub fn dismissal_signal(id: ClientId) -> tasks.Notify { client_dismissed.derive(id) }

pub fn is_dismissed(id: ClientId) -> Bool {
  shared_state.read(Shared, state => state.is_dismissed(id))
}

pub fn is_sending(id: ClientId) -> Bool {
  shared_state.read(Shared, state => state.outbox(id).is_sending())
}

pub fn Hub.is_dismissed(self, id: ClientId) -> Bool { @clients.at(id).place is :dismissed }

pub fn Hub.outbox(self, id: ClientId) -> read Outbox { @clients.at(id).outbox }

pub fn Hub.take_mail(edit self, id: ClientId) -> List<Run> {
  @clients.at_to_edit(id).outbox.take_all()
}

fn Hub.send(edit self, edit tx: Tx, id: ClientId, message: Message) {
  @clients.at_to_edit(id).outbox.add(message)
  tx.wake_all(mail_signal(id))
}

fn Hub.dismiss(edit self, edit tx: Tx, id: ClientId, farewell: Farewell) {
  @send(edit tx, id, :bye(farewell))
  @mark_dismissed(edit tx, id)
}

fn Hub.mark_dismissed(edit self, edit tx: Tx, id: ClientId) {
  @clients.at_to_edit(id).place = :dismissed
  tx.wake_all(mail_signal(id))
  tx.wake_all(dismissal_signal(id))
}

fn Hub.set_upload_queued(edit self, id: ClientId, is_queued: Bool) {
  :seated(room, seat) = @clients.at(id).place else return
  @rooms.at_to_edit(room).game.set_upload_queued(seat, is_queued)
}

fn Hub.new_id(edit self) -> Int {
  @last_id += 1
  @last_id
}

fn Hub.announce_lobby(edit self, edit tx: Tx, name: Str) {
  lobby = copy @lobbies.at(name)
  for id in lobby.clients {
    @send(edit tx, id, :waiting(lobby.clients.size, lobby.players))
  }
}

fn Hub.leave_lobby(edit self, edit tx: Tx, name: Str, id: ClientId) {
  edit lobby = @lobbies.at_to_edit(name)
  lobby.clients.retain(other => other != id)
  if lobby.clients.is_empty() { @lobbies.remove(name) } else { @announce_lobby(edit tx, name) }
}

fn Hub.start_game(edit self, edit tx: Tx, name: Str) {
  lobby = copy @lobbies.at(name)
  @lobbies.remove(name)
  room = @new_id()
  keys: List<SeatKey> = List.filled_by(lobby.players, _ => Random.bytes(key_size))
  @rooms.put(room, Room { game: Game.new(keys, @timing), clients: lobby.clients })
  for use in uses_of(keys) { @key_uses.put(use, room) }
  for seat, id in lobby.clients { @clients.at_to_edit(id).place = :seated(room, seat) }
  @deliver_mail(edit tx, room)
}

fn uses_of(keys: [SeatKey]) -> List<(SeatKey, Int)> {
  keys.flat_map(key => List.filled_by(max_uses, i => (copy key, i)))
}

fn Hub.change_game(edit self, edit tx: Tx, room: RoomId, change: fn(edit Game)) {
  edit game = @rooms.at_to_edit(room).game
  held_before = game.held_seats()
  change(edit game)
  @held_seats += game.held_seats() - held_before
  @deliver_mail(edit tx, room)
  if @rooms.at(room).game.is_over() { @end_game(edit tx, room) }
}

fn Hub.end_game(edit self, edit tx: Tx, room: RoomId) {
  for id in copy @rooms.at(room).clients {
    if @clients.get(id)?.place is some(:rejoining(_, _)) { @dismiss(edit tx, id, :no_seat) }
  }

  for use in uses_of(@rooms.at(room).game.keys()) { @key_uses.remove(use) }
  @held_seats -= @rooms.at(room).game.held_seats()
  @rooms.remove(room)
}

fn Hub.deliver_mail(edit self, edit tx: Tx, room: RoomId) {
  for seat, id in copy @rooms.at(room).clients {
    mail = @rooms.at_to_edit(room).game.take_mail(seat)
    for message in mail {
      @send(edit tx, id, message)
      if message is :restore(_) { @clients.at_to_edit(id).place = :seated(room, seat) }
      if message is :bye(_) { @mark_dismissed(edit tx, id) }
    }
  }
}
