# Notes

There are no open questions about the spec.

## Rules that must always hold

1. I receive the same commands, in the same order, as everyone else in my game. A turn never changes
   once it's sealed, even when it's sent to me again.
2. Each command of mine that's accepted is played once, in the order that I sent it, however the delay
   changes and even if I'm away or have left. That holds across a rejoin too, if I send again just the
   commands after COUNT.
3. My state is only overwritten if I'm the odd one out or I asked to rejoin. I then get a state that a
   strict majority reported, followed by every turn since, so I play the same game as everyone else.
4. If we disagree and there's no strict majority, the game pauses, and nobody is overwritten.
5. The object that's blamed for a disagreement really differs.
6. I'm only dismissed as unstable if a strict majority differs from me, and I was restored to three of
   the 100 turns before. The restore that ends a rejoin isn't one of those.
7. Only my key takes my seat, and only one connection at a time acts for it.
8. I'm never timed out for an answer that I sent in time, however much the server has yet to send me.
   Nor am I because of a snapshot that I was asked for or sent, if I start on it in time and move it at
   64 KiB a second or more.
   - I have to start on a restore within a minute, even if `--patience` is longer.
   - The server stops reading from me, and my time still runs, while 256 turns and `key` answers are
     waiting to be sent to me. Answers that come in a row count as one. That takes reporting turns that
     I haven't read, or asking for my key over 150 times between other messages.
9. `--grace` only ever times me out if the game was waiting for me, and my key can still bring me back.
   It never does while the others are tied, or are fewer than half of the seats that haven't left.
10. I don't lose my place in a game because the server is short of memory. A shortage of memory or
    connections that keeps new players out doesn't stop me from rejoining, and however full the server
    is, my repair or rejoin finishes if the players do their part.
    - A rejoin may still be crowded out of a connection, in the cases that README.md lists under
      "Running a server".

## Other rules

### Lobbies

- Seats go in the order of joining. A name is free for a new lobby as soon as its game starts.
- A player who is slow to read in a lobby only gets the latest `waiting`.
- A lobby never expires.

### Turns and the delay

- Within a turn, commands are in the order of seats, and not of arrival.
- After a stall, one turn comes at once and the next a whole turn's length later. It's a stall if a
  turn is over 5 ms late, or if sealing and sending every game's turn overruns the next by that much.
  Anything less is made up, so that the server keeps its pace.
- A player's pings are at least a second apart. One that's held up by a snapshot, on its way to or from
  that player, isn't timed.

### Votes and pauses

- A turn is only judged once every player who is present has reported it.
- A report still counts towards a turn's majority if its player is away or has left since. So a player
  who walks out of a 2–2 tie doesn't get their partner overwritten. But a player who diverged and then
  left has no vote on later turns. Nor has one who is away, until they're restored.
- A turn counts as agreed without a strict majority unless one reported the very checksum that's agreed.
- A pause never expires, and commands are accepted during it.

### Repairs

- If several objects differ, the one with the lowest id is named. The witness is the lowest seat in
  the majority, or the lowest of all if there's none.
- Unstable players are dismissed as soon as the last search ends, and before a snapshot is asked for.
- A player who uploads a false snapshot stays in the game, and the next of the majority is asked.
- A player who reports the wrong checksum for the snapshot they were just sent is dismissed.
- An upload that there's no room for waits in line, for as long as it takes, and the donor is still
  sent their turns. The first in line goes, room or not, once no other snapshot is arriving or being
  sent. A later one that there's room for may go beside it, but not while it's waiting.

### Keys and rejoins

- Every `rejoining` is one of a key's five uses, since each can cost the others an upload. If the fifth
  ends in `bye no-snapshot` or another drop, the seat has left by the next turn.
- A spent key doesn't disturb the connection that has the seat, and `key` still answers with it.
- `--hold` runs from when the seat went away, and a rejoin that fails doesn't restart it.
- If the only player who is present rejoins on a new connection, the game ends as the old one is
  replaced, and the new one gets `bye no-seat`.
- A player who is waiting to rejoin isn't pinged or timed out, and waits through a pause. They come back
  with no pings on record.
- A repair's upload also serves those who are waiting, and nobody who failed to supply it is asked again
  for them. If that leaves nobody to ask and some of the majority are present, they get
  `bye no-snapshot`.
- Players who come back together get neither `away` nor `back` about each other.

### Timeouts

- Each ping, report, probe and upload has the whole of `--patience`. A report's time runs from when
  its turn was sealed, however much is to be sent before it, and starts afresh if the turn is sent
  again after a restore.
- Neither `--patience` nor `--hold` runs while the server is stalled. Neither `--patience` nor `--grace`
  runs for a donor whose upload is waiting in line.
- An upload is on its way from its `snapshot` line to its last byte, and a restore from when it's sent
  until the player's `sum` of it. An answer keeps the time that it earned, from each snapshot that was
  on its way while it was owed. Each `upload` earns time once, even if its dispute has ended before the
  snapshot begins.
- `--grace` doesn't run for a player who was asked for a snapshot and hasn't begun it, until they've
  reported the 50 turns after that one.
- `--grace` counts time from before a player asked for their key. It looks for ties among all the reports
  that the game still holds, including those of players who are away or have left.

### Bad requests and closed connections

- These are bad requests: a line that's too long, a KEY that isn't 32 hex digits in either case, a
  skipped or repeated report, naming a turn that isn't sealed, and an unasked pong. But parts and
  snapshots that aren't wanted are ignored.
- A player who speaks while waiting for `restore` loses the seat, as for a bad line at any other time.
  `leave` still gets `bye left`, and a snapshot is still ignored.
- A connection is closed, and counts as lost, if it hasn't joined within a minute, is silent for a minute
  in the middle of a message, takes ten minutes over one, or reads nothing of what's being sent for a
  minute. Neither `--patience` nor a snapshot lengthens those. Time that the server spends sending isn't
  silence.
- A full server closes a connection that it turns away at once, without waiting for it to stop sending.
