# Notes

## Open questions
- **Should naming a player narrow a comment to them?** The brief only says that naming reaches a player who rests. So naming adds people, and everyone who plays there still gets the comment.
- **What if the score changes after a rehearsal?** A revision shouldn't move old comments, but a corrected slip should. So a rehearsal keeps the score as it was, until the composer or a teacher chooses to use the current one.
- **What if a comment's time is outside the music?** Students often play slower than the written tempo, and a refusal would lose a thought in the middle of a run-through. So the comment is kept and flagged, and reaches only the players it names until its time or the rehearsal's timing is corrected.
- **Who is a teacher?** Whoever the composer invites as one, piece by piece. Nobody checks that they teach at the school.

## Rules that always hold
### Who may see and do what
Roles belong to a piece, and one person may have several.

| | Sees | Does |
|-|-|-|
| The composer | Everything about their piece | Writes the score, invites and removes people, adds and times rehearsals, and deletes a rehearsal or the piece |
| A teacher | The score, every comment, and who has ticked it | Adds and times rehearsals, and writes, edits and deletes their own comments |
| A player | The score, the rehearsals, their own comments and their own ticks | Ticks and unticks their own comments |
| Someone invited | The piece's title, its composer and what they're invited as | Accepts or declines |
| Anyone else, even the site's staff | Nothing, not even that the piece exists | Starts a piece of their own |

- Only the composer changes a piece's title, score or ensemble. Anyone may give up their own place.
- Nobody is put in a piece without accepting, and only the person at the invited address can accept.
- Only the composer sees the ensemble's email addresses.
- Nobody writes, changes or deletes a comment in a teacher's name. It only goes otherwise with its whole rehearsal.

### Bars and times
- Converting a bar and pass to its starting time and back gives the same bar and pass, even by way of the time as it's shown and typed.
- Every moment from the first note to the last belongs to exactly one bar and pass.
- Editing the score never moves a past rehearsal's comments by itself.

### Comments and ticks
- Everyone who plays in a comment's bars gets it.
- Players who rest through a passage don't get its comments unless the teacher names them.
- A player's comments come in performance order, so the first time through bar 8 comes before the second time through bar 1.
- One player's tick never clears a comment for another.
- A tick never covers words that the player hasn't seen.
