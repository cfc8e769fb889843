# Notes

## Rules that always hold
### Who may see and do what
Roles belong to a piece, and one person may have several.

| | Sees | Does |
|-|-|-|
| The composer | Everything about their piece | Writes the score, invites and removes people, adds rehearsals with their takes and recordings, and deletes a rehearsal or the piece |
| A teacher | The score, every comment, and who has ticked it | Adds rehearsals with their takes and recordings, and writes, edits and deletes their own comments |
| A player | The score, the rehearsals and their recordings, their own comments and their own ticks | Ticks and unticks their own comments |
| Someone invited | The piece's title, its composer and what they're invited as | Accepts or declines |
| Anyone else, even the site's staff | Nothing, not even that the piece exists | Starts a piece of their own |

- Only the composer changes a piece's title, score or ensemble, and so chooses its teachers. Anyone may give up their own place.
- Nobody is put in a piece without accepting, and only the person at the invited address can accept.
- Only the composer sees the ensemble's email addresses.
- Nobody writes, changes or deletes a comment in a teacher's name, and it stays after they've left. It only goes otherwise with its whole rehearsal.

### Bars and times
- Converting a take, bar and pass to its starting time and back gives the same take, bar and pass, for bar 0 too, and even by way of the time as it's shown and typed.
- Every moment from a take's first note to its last belongs to exactly one bar and pass, of that take. Time between takes is outside the music.
- No take moves another's bars. It can only cut short the one before it.
- In a take with no landmarks and no end, every bar that isn't cut lasts just as long as it does in the score.
- A rehearsal has at least one take. A take's start and landmarks are before the next take's start, and its end or its stop, never both, is after them and no later than that.
- A press of "Stop the take" or "Start a take" is saved once, at its own time, or else whoever pressed can see that it isn't saved, with that time.
- A click on the map never loses the time that a stopwatch has counted, unless its teacher agrees.
- Editing the score never moves or renumbers a past rehearsal's comments by itself. A rehearsal keeps its score until the composer or a teacher uses the current one.
- A pickup is the first section, and one bar long. Any change that would break that is refused, with the reason.

### Comments and ticks
- A comment that a teacher has entered is saved once, at the time when they began it, or else they can see that it isn't saved. The one exception is that from a stop until the next take, it takes the tenth of a second before that stop.
- Unless its teacher types its time or end, a new comment is never left in a take before the one that it was begun in.
- Everyone who plays in a comment's bars gets it. Naming only adds players.
- Players who rest through a passage don't get its comments unless the teacher names them.
- Comments come in the order of the unfolded score, by the first bar that's heard in each, and then by time. So the first time through bar 8 comes before the second time through bar 1, whatever their takes. Those with no bar come first if they're before the first take, and otherwise last.
- "Listen" plays from the comment's own bar, or says why it can't.
- One player's tick never clears a comment for another.
- A tick only covers the words and bars that were on the player's screen. If a comment's words or times are edited, or any of its bars change, even in the middle of a passage, it's theirs to do again. Its take's number makes no difference.
- A press of "Tick them all" is saved whole or not at all, and one that's saved leaves the player nothing to do in that rehearsal. It changes nobody else's list, and no other rehearsal.

## Other rules
### The ensemble
- An invitation to a piece isn't mailed. It waits on the first screen of whoever has that address.
- The composer only comments, or has a stopwatch, if they also hold a teacher's place.
- Two parts can't have the same name.
- A part that's removed also leaves any comment or section that's being written, and any unsaved comment that's sent again from its rehearsal.

### The score
- Bars are numbered as they're written, from 1. A section that the composer marks as the pickup is bar 0, and a new rehearsal starts on it.
- A first ending is left out the last time through, so a section can only have one while it's played more than once, whether by a repeat or by going back.
- Going back, as at a D.C., skips repeats and first endings, and then jumps to the next section. A section that the music goes back to can't be removed, or moved after the one that goes back.
- A rehearsal needs a score, and may have any date. It only takes the current score if every take's start and landmarks fit that, so a start on bar 0 has to be changed under Timing once the pickup has been removed.
- Those starts and landmarks keep their numbers, unless the first section is still first and has gained or lost the pickup's mark. Then each is renumbered to keep its place in its section, even if other corrections came with the mark, or moves by one if that place has gone. The comments are then to do again.

### Takes
- Takes are numbered in order of time, and each may start at any of the score's bars and passes. A take is only named, even in a refusal, if there are several.
- A take is cut off at its stop, or else when the next begins. A stop after the last bar cuts nothing.
- "Stop the take" stops the take that has last started by then, and brings a later stop forward. It's refused if that take has already stopped, or has an end.
- "Start a take" can't be pressed without a bar and pass, which then stay filled in. A double click on either button is one press.

### A comment's bars
- Times are typed as 1:42 or 1:42.5. A barline belongs to the bar that it starts.
- A bar's beats share its time equally, and keep their length if it's cut. A time less than a tenth of a second before a beat may be shown as that beat.
- A comment with an end is about every bar that's heard until just before that, in any take, and reaches whoever plays in any of them. A bar that's heard twice in it counts twice, for its name and for its ticks.
- A comment that's outside the music is kept and flagged, and reaches only the players it names. A passage that's only partly outside is shown with the bars that it has, and isn't flagged.

### A comment's time
- Unless a time is typed, a comment takes the playhead's at its first letter. If its words are erased and it has no end, that time goes after five seconds, or as soon as another bar is picked.
- A comment that's given a stop's time follows the takes, even in an open form. While a take starts after that first time, and at or before the moment when it was begun, it has the time that the takes would now give that moment. Otherwise it has its first time, which is outside the music if the stop came after the last bar.
- Only typing a time or an end for such a comment fixes it, at the times that the form shows. That's so even if the time is the same, or the end is then erased.

### The stopwatch
- A stopwatch belongs to one person and one rehearsal, and is shared by one browser's tabs. While they reload, look elsewhere or are signed out, a running one goes on counting and a paused one keeps its time.
- Picking a bar on the map sets it. If it's running, or is paused at a time that it ran to, that asks first, naming the bar and time. A running one goes on meanwhile, and after a yes it counts from the click.
- Reset clears it, and so does adding a recording, which takes its place. One that has passed ten hours is cleared when its teacher comes back.

### Recordings
- A rehearsal has one recording at most. Removing it is stopped once if someone else put it there while the screen was open.
- The playhead has no time during a recording's head start. It also loses its time when the recording is added or removed, or its head start changes.
- If a click on the map or "Listen" goes to a bar that starts at or after the recording's end, the sound stops and the person is told. The playhead stays on that bar until it's sent elsewhere, or the recording is played or moved by hand.
- If a recording fails to load or play, even as its screen opens, or hasn't reached its bar after 30 seconds, a notice says so until it's dismissed, is tried again or plays. Each press of "Listen" tries afresh.

### What isn't saved yet
- A half-written comment belongs to one person, one rehearsal and one tab. It's back in the form, with its words, time, end and names, after a look elsewhere, a reload or a sign-out. While its form isn't there, as in another tab or once its rehearsal has gone, it's listed at the foot of that rehearsal's screen, to copy or discard.
- An entry is a comment after Enter, which frees the form at once, or a press of "Stop the take" or "Start a take". Entries are sent in order, a stop never before the press that started its take, and each is tried for about 30 seconds. One that's refused or can't be sent is kept, to send again or discard, and the next is tried.
- An unsaved entry is shown on every screen, even if its rehearsal has gone. It stays in that browser for that account, through a reload or a sign-out, and is then sent if it was waiting.
- An unsaved press counts in that browser until it's refused or discarded, except on the checklist, whose ticks go by what's saved.

### Ticks
- Ticks are a person's. Someone who takes over a part gets its old comments unticked, and someone with two parts gets each comment once.
- A tick counts again if the timing or the score is put back, so that its comment is on the very bars that were ticked. An edit that's undone still has to be ticked again.
- "Tick them all" is on a checklist while any box is empty, and isn't printed. It asks first, with the count of those, and then makes ordinary ticks on the comments that someone got as a player when it asked. If one that's left to do has come or changed since, nothing is ticked, and they're told to read them again. One that has gone doesn't stop it.
- A tick or a press of "Tick them all" shows in the boxes at once, and goes back with a notice if it can't be saved. The tally and "Hide ticked" go by what's saved.

### Sizes
- Someone with 200 pieces can't start another.
- A piece may have 60 parts and teachers, 100 sections, 4,000 bars as played and 200 rehearsals.
- A rehearsal may have 500 comments, a 50 MB recording and 100 takes. Those takes share 100 landmarks, ten hours and 20,000 bars as played, where a bar that's cut counts as one.
