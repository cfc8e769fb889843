# Notes

## Open questions
- **Should naming a player narrow a comment to them?** The brief only says that naming reaches a player who rests. So naming adds people, and everyone who plays there still gets the comment.
- **What if the score changes after a rehearsal?** A revision shouldn't move old comments, but a corrected slip should. So a rehearsal keeps the score as it was, until the composer or a teacher chooses to use the current one.
- **What if a comment's time is outside the music?** Students often play slower than the written tempo, and a refusal would lose a thought in the middle of a run-through. So the comment is kept and flagged, and reaches only the players it names until its time or the rehearsal's timing is corrected. A passage that's only partly outside is shown with the bars that it has, and isn't flagged.
- **Who is a teacher?** Whoever the composer invites as one, piece by piece. Nobody checks that they teach at the school.
- **Should a pickup be bar 0?** Printed parts usually don't number it. Here it's a section of its own and counts as bar 1, so every later bar is one higher than in such a part.
- **Does the score need more kinds of repeat?** A first ending that's entered as a section of its own, as when the players change there, is played again at a later D.C. And a part plays in a section on every pass or on none, so someone who rests the first time still gets that pass's comments.
- **Should an account have a quota?** Anyone can join, and only recordings have one. Each rehearsal copies its score, so the largest piece's 200 took 80 MB of memory in a second, and one account may have 200 such pieces. One account can also put 12,000 invitations on someone's first screen. Until that's decided, a public site should turn off joining in share/joining.stet.
- **Should the composer be able to delete a comment?** Only its teacher can. So once they've left, a wrong or unkind one only goes with its whole rehearsal.
- **Should the stopwatch survive a reload?** It stops and loses its time, as it does on another screen. The teacher then has to pick the bar on the map to go on.

## Rules that always hold
### Who may see and do what
Roles belong to a piece, and one person may have several.

| | Sees | Does |
|-|-|-|
| The composer | Everything about their piece | Writes the score, invites and removes people, adds rehearsals with their timing and recordings, and deletes a rehearsal or the piece |
| A teacher | The score, every comment, and who has ticked it | Adds rehearsals with their timing and recordings, and writes, edits and deletes their own comments |
| A player | The score, the rehearsals and their recordings, their own comments and their own ticks | Ticks and unticks their own comments |
| Someone invited | The piece's title, its composer and what they're invited as | Accepts or declines |
| Anyone else, even the site's staff | Nothing, not even that the piece exists | Starts a piece of their own |

- Only the composer changes a piece's title, score or ensemble. Anyone may give up their own place.
- Nobody is put in a piece without accepting, and only the person at the invited address can accept.
- Only the composer sees the ensemble's email addresses.
- Nobody writes, changes or deletes a comment in a teacher's name. It only goes otherwise with its whole rehearsal.

### Bars and times
- Converting a bar and pass to its starting time and back gives the same bar and pass, even by way of the time as it's shown and typed.
- Every moment from the first note to the last belongs to exactly one bar and pass.
- Editing the score never moves a past rehearsal's comments by itself.

### Comments and ticks
- Everyone who plays in a comment's bars gets it.
- Players who rest through a passage don't get its comments unless the teacher names them.
- A player's comments come in performance order, so the first time through bar 8 comes before the second time through bar 1.
- One player's tick never clears a comment for another.
- A tick only covers the words and bars that were on the player's screen. If a comment's words or times are edited, or any of its bars change, even in the middle of a passage, it's theirs to do again.

## Other rules
- Bars are numbered as they're written, from 1.
- A first ending is left out the last time through. Going back, as at a D.C., skips repeats and first endings, and then jumps to the next section.
- A section can only have a first ending while it's played more than once, whether by a repeat or by going back.
- A section that the music goes back to can't be removed, or moved after the one that goes back.
- Times are typed as 1:42 or 1:42.5. A barline belongs to the bar that it starts.
- A bar's beats share its time equally. A time less than a tenth of a second before a beat may be shown as that beat.
- A comment with an end is about every bar until just before that, and reaches whoever plays in any of them.
- A rehearsal is one pass through the music, which may start at any bar. For another take, add another rehearsal.
- A rehearsal needs a score, and may have any date. It has one recording at most.
- The stopwatch is each teacher's own, and isn't saved. A recording takes its place.
- The playhead has no time during a recording's head start. It also loses its time when the recording is added or removed, or its head start changes.
- Unless a time is typed, a comment takes the playhead's at its first letter. If its words are erased and it has no end, that time goes after five seconds, or as soon as another bar is picked.
- The composer only comments if they also hold a teacher's place.
- An invitation to a piece isn't mailed. It waits on the first screen of whoever has that address.
- A tick counts again if the timing or the score is put back, so that its comment is on the very bars that were ticked. An edit that's undone still has to be ticked again.
- Ticks are a person's. Someone who takes over a part gets its old comments unticked, and someone with two parts gets each comment once.
- A teacher's comments stay when they leave.
- A part that's removed also leaves any comment or section that's being written.
- Two parts can't have the same name.
- Someone with 200 pieces can't start another. A piece may have 60 parts and teachers, 100 sections, 4,000 bars as played and 200 rehearsals. A rehearsal may have 500 comments, 100 landmarks within ten hours, and a 50 MB recording.
