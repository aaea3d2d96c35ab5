# Notes

## Open questions

- **Should one Internet address be able to use every connection?** The server library stops giving
  connections to an address that has half of them, once three quarters are in use, and it does that
  before a first line is read. So if over half of a nearly full server's players share a public address,
  as behind some proxies, a newcomer there can still take a held seat's connection. I kept the limit,
  since without it one stranger's silent connections could crowd out everyone's rejoins. It doesn't apply
  to private addresses.

## Rules that must always hold

1. I receive the same commands, in the same order, as everyone else in my game.
2. A turn never changes once it's sealed, even when it's sent to me again.
3. Each command of mine that's accepted is played once, in the order that I sent it, however the
   delay changes.
4. My state is only overwritten if I'm the odd one out or I asked to rejoin, and only by a state that a
   strict majority reported. A tie overwrites nobody.
5. If we disagree and there's no strict majority, the game pauses.
6. The object that's blamed for a disagreement really differs.
7. I don't lose my place in a game because the server is short of memory, and a shortage of memory or
   connections that keeps new players out doesn't stop me from rejoining.
8. I'm never timed out because of a snapshot that I was asked for or sent, if I start on it in time
   and move it at 64 KiB a second or more. I have to start on a restore within a minute, even if
   `--patience` is longer.
9. I'm only dismissed as unstable if a strict majority differs from me, and I was restored to three of
   the 100 turns before. The restore that ends a rejoin isn't one of those.
10. Only my key takes my seat, and only one connection at a time acts for it.
11. If I rejoin and send again just the commands after COUNT, none that's accepted is lost or played
    twice.
12. I come back to a state that a strict majority reported, followed by every turn since, so I play the
    same game as everyone else.
13. `--grace` only ever times me out if the game was waiting for me, and my key can still bring me back.
    It never does while the others are tied, or are fewer than half of the seats that haven't left.
14. I'm never timed out for an answer that I sent in time, however much the server has yet to send me.
15. However full the server is, my repair or rejoin finishes if the players do their part.

## Other rules

- Seats go in the order of joining. A name is free for a new lobby as soon as its game starts.
- A player who is slow to read in a lobby only gets the latest `waiting`.
- A player's accepted commands are still played when they're away or have left.
- A connection that the server closes for one of its own limits, below, counts as lost. A line that's
  too long is a bad request.
- A KEY that isn't 32 hex digits, in either case, is a bad request. A spent key doesn't disturb the
  connection that has the seat, and `key` still answers with it.
- `--hold` runs from when the seat went away, and a rejoin that fails doesn't restart it. Like
  `--patience`, it doesn't run while the server is stalled.
- If the only player who is present rejoins on a new connection, the game ends as the old one is
  replaced, and the new one gets `bye no-seat`.
- A player who is waiting to rejoin isn't pinged or timed out, and waits through a pause. They come back
  with no pings on record.
- A player who speaks while waiting for `restore` loses the seat, as for a bad line at any other time.
  `leave` still gets `bye left`.
- Every `rejoining` is one of a key's five uses, since each can cost the others an upload. If the fifth
  ends in `bye no-snapshot` or another drop, the seat has left by the next turn.
- A repair's upload also serves those who are waiting, and nobody who failed to supply it is asked again
  for them. If that leaves nobody to ask and some of the majority are present, they get
  `bye no-snapshot`.
- Players who come back together get neither `away` nor `back` about each other.
- Within a turn, commands are in the order of seats, and not of arrival.
- After a stall, one turn comes at once and the next a whole turn's length later. It's a stall if a
  turn is over 5 ms late, or if sealing and sending every game's turn overruns the next by that much.
  Anything less is made up, so that the server keeps its pace.
- The delay is from 2 to 50 turns. It follows the worst of each player's last five pings, which are
  at least a second apart, so it rises at once and falls slowly. A ping that's held up by a snapshot,
  on its way to or from that player, doesn't count.
- A turn is only judged once every player who is present has reported it. Skipping or repeating a
  report, naming a turn that isn't sealed, or sending an unasked pong is a bad request.
- The majority is of those who reported the turn, even if they're away or have left since. So a player
  who walks out of a 2–2 tie doesn't get their partner overwritten.
- A turn is agreed without a strict majority unless one reported the very checksum that's agreed.
- A pause ends when all the players who remain reported the same checksum, so one side has to leave.
- A turn's checksum is the SHA-256 of its snapshot, and the server checks each upload against it.
- A player who diverged and then left has no vote on later turns. Nor has one who is away, until they're
  restored.
- If several objects differ, the one with the lowest id is named. The witness is the lowest seat in
  the majority, or the lowest of all if there's none.
- A player who uploads a false snapshot stays in the game, and the next of the majority is asked.
- Unstable players are dismissed as soon as the last search ends, and before a snapshot is asked for.
  If none of the majority is present by then, they stay.
- Parts and snapshots that aren't wanted are ignored.
- A player who reports the wrong checksum for the snapshot they were just sent is dismissed.
- Each ping, report, probe and upload has the whole of `--patience`. A report's time runs from when
  its turn was sealed, however much is to be sent before it, and starts afresh if the turn is sent
  again after a restore.
- An upload is on its way from its `snapshot` line to its last byte, and a restore from when it's sent
  until the player's `sum` of it. An answer keeps the time that it earned, from each snapshot that was
  on its way while it was owed.
- Each `upload` earns time once, even if its dispute has ended before the snapshot begins.
- `--grace` doesn't run for a player whose restore is on its way, or whose upload waits for memory. Nor
  does it for one who was asked for a snapshot and hasn't begun it, until they've reported the 50 turns
  after that one. An upload adds the time that it earns to `--grace`, but only while it's on its way.
- `--grace` doesn't shorten the time to start on a snapshot, so a link that dies during a restore keeps
  the others waiting until `--patience`, and the time that the snapshot earns, run out.
- `--grace` counts time from before a player asked for their key. It looks for ties among all the reports
  that the game still holds, including those of players who are away or have left.
- Commands are still accepted during a pause.
- SEEN is trusted, as long as that turn is sealed.
- There are no quotas for a game, or for an address apart from the one above. Lobbies and pauses never
  expire.
- A full server closes a connection that it turns away at once, without waiting for it to stop sending.
- Memory is short once the games, the uploads, 128 KB for each client and each seat that's held, and
  18 MB that's kept free for repairs take 70% of the limit. `STET_MEMORY` sets that limit, and otherwise
  it's the container's or the machine's. Under 26 MB, nobody can join.
- An upload that there's no room for waits in line, for as long as it takes. The donor is still sent
  their turns, and the wait doesn't count against `--patience`. The first in line goes, room or not, once
  no other snapshot is arriving or being sent. A later one that there's room for may go beside it, but
  not while it's waiting.
- A connection is closed if it hasn't joined within a minute, is silent for a minute in the middle of
  a message, takes ten minutes over one, or reads nothing of what's being sent for a minute. Neither
  `--patience` nor a snapshot lengthens those. Time that the server spends sending isn't silence.
- The server stops reading from a client, and its time still runs, while 256 turns and `key` answers are
  waiting to be sent to it. Answers that come in a row count as one. That takes reporting turns that it
  hasn't read, or asking for its key over 150 times between other messages.
