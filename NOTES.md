# Notes

## Open questions
There are none.

## Rules that always hold
### Who may see and do what
Roles belong to a piece, and one person may have several.

| | Sees | Does |
|-|-|-|
| The composer | Everything about their piece | Writes the score, invites and removes people, adds rehearsals with their timing and recordings, and deletes a rehearsal or the piece |
| A teacher | The score, every comment, and who has ticked it | Adds rehearsals with their timing and recordings, and writes, edits and deletes their own comments |
| A player | The score, the rehearsals and their recordings, their own comments and their own ticks | Ticks and unticks their own comments |
| Someone invited | The piece's title, its composer and what they're invited as | Accepts or declines |
| Anyone else, even the site's staff | Nothing, not even that the piece exists | Starts a piece of their own |

- Only the composer changes a piece's title, score or ensemble, and so chooses its teachers. Anyone may give up their own place.
- Nobody is put in a piece without accepting, and only the person at the invited address can accept.
- Only the composer sees the ensemble's email addresses.
- Nobody writes, changes or deletes a comment in a teacher's name, even after they've left. It only goes otherwise with its whole rehearsal.

### Bars and times
- Converting a bar and pass to its starting time and back gives the same bar and pass, for bar 0 too, and even by way of the time as it's shown and typed.
- Every moment from the first note to the last belongs to exactly one bar and pass.
- Editing the score never moves or renumbers a past rehearsal's comments by itself. A rehearsal keeps its score until the composer or a teacher uses the current one.
- A pickup is the first section, and one bar long. Any change that would break that is refused, with the reason.

### Comments and ticks
- A comment that a teacher has entered is saved once, at the time when they began it, or else they can see that it isn't saved.
- Everyone who plays in a comment's bars gets it. Naming only adds players.
- Players who rest through a passage don't get its comments unless the teacher names them.
- A player's comments come in performance order, so the first time through bar 8 comes before the second time through bar 1.
- One player's tick never clears a comment for another.
- A tick only covers the words and bars that were on the player's screen. If a comment's words or times are edited, or any of its bars change, even in the middle of a passage, it's theirs to do again.

## Other rules
- Bars are numbered as they're written, from 1. A section that the composer marks as the pickup is bar 0, and a new rehearsal starts on it.
- When a rehearsal takes the current score, its start and landmarks keep their numbers. But if its first section is still first, and has gained or lost the pickup's mark, they're renumbered to stay on the same music, and its comments are to do again.
- Each renumbered landmark keeps its place in its section, even if other corrections came with the mark. If that place has gone, its number moves by one.
- A rehearsal that starts at bar 0 can't take a score whose pickup has been removed, until its start is changed under Timing.
- A first ending is left out the last time through. Going back, as at a D.C., skips repeats and first endings, and then jumps to the next section.
- A section can only have a first ending while it's played more than once, whether by a repeat or by going back.
- A section that the music goes back to can't be removed, or moved after the one that goes back.
- Times are typed as 1:42 or 1:42.5. A barline belongs to the bar that it starts.
- A bar's beats share its time equally. A time less than a tenth of a second before a beat may be shown as that beat.
- A comment with an end is about every bar until just before that, and reaches whoever plays in any of them.
- A comment that's outside the music is kept and flagged, and reaches only the players it names. A passage that's only partly outside is shown with the bars that it has, and isn't flagged.
- A rehearsal is one pass through the music, which may start at any bar. For another take, add another rehearsal.
- A rehearsal needs a score, and may have any date. It has one recording at most.
- Removing a recording is stopped once if someone else put it there while the screen was open.
- A stopwatch belongs to one person and one rehearsal, in one browser. While they reload, look elsewhere or are signed out, a running one goes on counting and a paused one keeps its time.
- Picking a bar on the map sets the stopwatch, in all of that browser's tabs.
- Reset clears a stopwatch, and so does adding a recording, which takes its place. One that has passed ten hours is cleared when its teacher comes back.
- The playhead has no time during a recording's head start. It also loses its time when the recording is added or removed, or its head start changes.
- Unless a time is typed, a comment takes the playhead's at its first letter. If its words are erased and it has no end, that time goes after five seconds, or as soon as another bar is picked.
- After Enter the form is free at once, and the comment is shown as waiting until it's saved. Waiting comments are sent in order, and each is tried for about 30 seconds.
- One that's refused or can't be sent stays on show, to send again or discard, and the next is tried. Sending it again from its rehearsal leaves out any named part that has been removed.
- Unsaved comments are shown on every screen, even if their rehearsal has gone. They stay in that browser for that account, through a reload or a sign-out, and those that were waiting are then sent.
- The composer only comments if they also hold a teacher's place.
- An invitation to a piece isn't mailed. It waits on the first screen of whoever has that address.
- A tick counts again if the timing or the score is put back, so that its comment is on the very bars that were ticked. An edit that's undone still has to be ticked again.
- Ticks are a person's. Someone who takes over a part gets its old comments unticked, and someone with two parts gets each comment once.
- A teacher's comments stay when they leave.
- A part that's removed also leaves any comment or section that's being written.
- Two parts can't have the same name.
- Someone with 200 pieces can't start another. A piece may have 60 parts and teachers, 100 sections, 4,000 bars as played and 200 rehearsals. A rehearsal may have 500 comments, 100 landmarks within ten hours, and a 50 MB recording.
