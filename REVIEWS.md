# Reviews

## 2027-01-09, after "Tick them all"
One bug was found. "Tides" is the piece in src/trio.tests.

### Bug: with two teachers, a comment can be saved in the take before, for the wrong players
**Input.** Tess and Tom teach Tides, and start their stopwatches together in a new rehearsal.
1. Tom presses "Stop the take" at 0:03, and it's saved.
2. He goes offline at 0:05, and presses "Start a take" from bar 9 at 0:07.
3. Tess, whose connection is good, begins "Warmer" at 0:10 and presses Enter.
4. Tom is back at 0:12, and his take is saved at 0:07.

**Right answer.** "Warmer" is at 0:10, in take 2, bar 9, for the cello and the piano, as it is when nobody goes offline. Or else Tess is told that it isn't. NOTES.md says that a comment is saved at the time when it was begun, with one exception, which lasts "from a stop until the next take". That take had begun three seconds before.

**What it did.** It saved "Warmer" at 0:02.9, in take 1, bar 2. The flute got it, and the cello and the piano didn't. The form showed 0:02.9 and bar 2 as she typed, but nothing warned her, then or once the take arrived. The time when she began it is lost, so Timing can't put it right.

It's saved the same way if Tess is the one who's offline from 0:05 to 0:12, when the server already has Tom's take.

### For the owner to decide
Each of these was seen, follows NOTES.md or README.md, and could hurt someone.
- **A start that's refused or forgotten loses the times of the comments after it.** Tess stopped at 0:03, and her start from bar 9 at 0:07 was refused, since "Time through" said 2. Her comment at 0:10 was saved at 0:02.9, and stayed in bar 2 once she had added the take under Timing. That field stays filled in from the last take, so the slip is easy to make.
- **One click on the map sets a running stopwatch,** with no question and no undo. It went from 0:10 to 0:00, and the next comment was saved in bar 1.
- **Splitting the pickup off as a new section leaves a past rehearsal a bar out.** A five-bar "Tune" became a new "Upbeat", marked as the pickup, and four bars. After "Use the current score", the take still started at bar 1. So the comment on the upbeat was in bar 1 and not bar 0, and the one on the last bar was outside the music.
- **One huge piece slows its players' whole first screen.** With 120 rehearsals of 20,000 bars, each with 500 comments on all of them, that took 25 s. No real piece is like this, but a composer could do it to anyone who has accepted a part.
- **The owner has already accepted these.** A stranger's 12,000 invitations put someone's own pieces a million pixels down their first screen. A first ending that's a section of its own is played again at a D.C. A passage that runs past the last bar isn't flagged, and a player isn't told that comments are outside the music.

### What was tried
All of it ran on the built server, and the page in Chromium. Nothing else went wrong.
- **Bars:** 40 random scores with repeats, endings, D.C.s, pickups and takes. Their 1,000 comments, on and beside barlines, had the bars, passes, order and players that a separate model gave.
- **"Tick them all":** Back while it asks, and an offline press followed by Back, a reload, a sign-out, a closed tab or a long outage. It was also sent by a stranger, by the composer, and with other players' comments in it.
- **Comments:** odd times, words and dates, one that's half written at a reload, one entry sent 16 times by 8 callers, a killed server, and another account signing in while one waits.
- **Takes and recordings:** Timing while someone else marks takes, presses and comments during playback, "Listen", recordings of 50 MB and a byte more, and a stranger asking for one.
- **Size:** 59 parts, 99 takes and nearly 500 comments opened in under 3 s, and new comments kept their times. The first screen counted 200 rehearsals' 99,500 ordinary comments in 0.1 s.

## 2027-01-09, a second look
This went where the review above didn't, and found two smaller bugs, both with recordings. The code hasn't changed, so the bug above is still open.

### Bug: past a recording's end, the map and "Listen" go to other bars
**Input.** Tides has a recording of only its first 12 seconds, as when a phone stops early or a long rehearsal is cut to fit 50 MB. "Warmer" is at 0:19, in bar 9.
1. Pia presses "Listen" on "Warmer", and then presses it again.
2. Tess clicks the Lament on the map, types "Softer" and presses Enter.

**Right answer.** Each is told that the recording doesn't go that far, or else the playhead stays on the bar that they chose. "Listen" plays no other bar, and "Softer" is in the Lament, for the cello and the piano. SPEC.md says that going from a bar to its time and back gives the same bar.

**What it did.** Pia's first press played nothing and showed bar 7. Her second played the recording from bar 1. Tess's click also went to 0:12, in bar 7, and "Softer" was saved there, so the flute got it and the piano didn't. The clock and the form showed bar 7, but nothing said that the pick had been moved, or why.

### Bug: after an outage, "Listen" stays silent, and doesn't say so
**Input.** A rehearsal of Tides has an hour's recording (a WAV of 29 MB), a second take at 40:00, and comments at 0:01 and 40:09.
1. Flo presses "Listen" on the first, and it plays.
2. The server is down, or she's offline, for 45 seconds. As that begins, she presses "Listen" on the second.
3. A minute after the server is back, she presses "Listen" on each.

**Right answer.** Each plays from its bar, as it does after an outage of five seconds. Or else she's told that the recording couldn't be loaded. README.md gives a player a checklist "to listen to", and her connection is good again.

**What it did.** Neither played, and there was no message. The clock and the bar jumped to each comment and stood still, while the rest of the page took new comments and saved ticks. It only played again after a reload, or from the browser's own Play button, which lost her place and began at 0:00.

### For the owner to decide
Each of these was seen too.
- **A half-written comment loses its time at a look at "My part" or the score.** The form is empty on return. The words are quoted in a notice, but a time that came from the stopwatch isn't, and nor are the named players. Tess began one at 0:01, in bar 1, and what she typed on her return was saved at 0:11.8, in bar 7.
- **A recording that the browser can't play is accepted without a word.** An ordinary AIFF file took the stopwatch's place, and in Chromium its "Listen" buttons were silent.
- **Two parts can look alike.** "Violin 1" was accepted again with two spaces, and again with a no-break space, and the map showed all three the same. A teacher could name the wrong one.

### What was tried
All of it ran on the built server, and the page in Chromium.
- **Editing:** comments, sections, places, takes and landmarks through their dialogs, with fields cleared, rows removed, Escape, a reload and someone else's change. Also dragging a section, Shift+Enter, and typing Japanese.
- **Double clicks:** on a tick with "Hide ticked" on, Accept, Decline, "Remove take" and the map. None reached the row or button that moved under it.
- **Accounts:** invited addresses in other capitals or with odd characters, the 200th and 201st pieces, a reset link used twice, a disabled account, and staff inviting an address that's taken.
- **Recordings:** 20 kinds of file header, WebM and MP4 as Chromium records them, leaving the screen during an upload, and a player who leaves while listening. The 2 GB quota held, and deleting freed it and the disk.
- **Printing and dates:** a checklist in dark mode and a teacher's screen, with 23 parts, and two far-apart time zones. All was readable, though a teacher's printout has the Edit and Delete icons.
- **Running it:** plain HTTP by a name such as nas.lan, and an upgrade from the code before takes, with a page open and a comment waiting. Ticks, timing and the stopwatch all lasted. Over plain HTTP, six windows on show at once held up a tick for 17 s, and hidden tabs didn't.
- **Size:** editing a score of 100 sections and 59 parts, Timing with 100 takes, and 59 callers reading a rehearsal of 500 comments at once. None took more than a few seconds.

Backups, a real mail relay and other browsers weren't tried.

## Since then
All three bugs above have been mended. So have the refused start, the click on a running stopwatch and the half-written comment, and a recording that can't be played now gets a notice.
