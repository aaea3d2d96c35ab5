// The state that all connections share: who is waiting for a game, and what each client has yet to
// be sent.
import shared_state { SharedState, Table, Tx, Visitor }
import tasks
import ./message { Message }
import ./request { Join, PlayerCount }

pub shared port Shared = SharedState<Hub>

const mail_added = tasks.Notify.new()

// Ids count up, and are never used again.
pub type ClientId = Int

type Place = lobby(name: Text) | seated
data Client { place: Place, outbox: List<Message> = [] }
data Lobby { players: PlayerCount, clients: List<ClientId> = [] }

pub type Hub {
  clients: Table<ClientId, Client> = Table(),
  lobbies: Table<Text, Lobby> = Table(),
  last_id: Int = 0,
}

fn Hub.visit_tables(edit self, edit visitor: Visitor) {
  @clients.visit(edit visitor)
  @lobbies.visit(edit visitor)
}

pub fn new() -> SharedState<Hub> { shared_state.new(Hub {}, Hub.visit_tables) }

// Puts a new client in the named lobby, and starts the game if that fills it. Returns none if the
// lobby is for another number of players.
pub fn Hub.join(edit self, edit tx: Tx, join: Join) -> ClientId? {
  id = @new_id()
  edit lobby = @lobbies.get_or_insert(join.name, Lobby { players: join.players })
  if lobby.players != join.players { return none }
  lobby.clients.push(id)
  is_full = lobby.clients.size == lobby.players

  @clients.put(id, Client { place: :lobby(join.name) })
  if is_full { @start_game(edit tx, join.name) } else { @announce_lobby(edit tx, join.name) }
  id
}

// Forgets a client whose connection has ended.
pub fn Hub.disconnect(edit self, edit tx: Tx, id: ClientId) {
  place = @clients.at(id).place
  match place {
    :lobby(name) => @leave_lobby(edit tx, name, id)
    :seated => {}
  }

  @clients.remove(id)
}

// Wakes a client's task when there's something to send.
pub fn mail_signal(id: ClientId) -> tasks.Notify { mail_added.derive(id) }

pub fn Hub.has_mail(self, id: ClientId) -> Bool { not @clients.at(id).outbox.is_empty() }

pub fn Hub.take_mail(edit self, id: ClientId) -> List<Message> {
  replace(edit @clients.at_to_edit(id).outbox, [])
}

fn Hub.send(edit self, edit tx: Tx, id: ClientId, message: Message) {
  @clients.at_to_edit(id).outbox.push(message)
  tx.wake_all(mail_signal(id))
}

fn Hub.new_id(edit self) -> Int {
  @last_id += 1
  @last_id
}

fn Hub.announce_lobby(edit self, edit tx: Tx, name: Str) {
  lobby = copy @lobbies.at(name)
  for id in lobby.clients {
    @send(edit tx, id, :waiting(lobby.clients.size, lobby.players))
  }
}

fn Hub.leave_lobby(edit self, edit tx: Tx, name: Str, id: ClientId) {
  edit lobby = @lobbies.at_to_edit(name)
  lobby.clients.retain(other => other != id)
  if lobby.clients.is_empty() { @lobbies.remove(name) } else { @announce_lobby(edit tx, name) }
}

fn Hub.start_game(edit self, edit tx: Tx, name: Str) {
  lobby = copy @lobbies.at(name)
  @lobbies.remove(name)
  for seat, id in lobby.clients {
    @clients.at_to_edit(id).place = :seated
    @send(edit tx, id, :start(seat, lobby.players))
  }
}
