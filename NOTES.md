# Notes

## Open questions

- **A majority of whom, once players leave?** Of those who reported the disputed turn, even if they
  have left since. So a player who walks out of a 2–2 tie doesn't get their partner overwritten.
- **How does a pause end?** The spec doesn't say. Here it ends when all the players who remain
  reported the same checksum, so one side has to leave.
- **What makes a snapshot the majority's?** Only one player uploads it, and might lie. So a turn's
  checksum is defined as the SHA-256 of its snapshot, and the server checks the upload. The price is
  that a game can't use a cheaper checksum for its turns.

## Rules that must always hold

1. I receive the same commands, in the same order, as everyone else in my game.
2. A turn never changes once it's sealed, even when it's sent to me again.
3. Each command of mine that's accepted is played once, in the order that I sent it, however the
   delay changes.
4. My state is only overwritten if I'm the odd one out, and only by a state that a strict majority
   reported.
5. If we disagree and there's no strict majority, the game pauses.
6. The object that's blamed for a disagreement really differs.
