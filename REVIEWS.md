# Reviews

## 2027-01-09, after "Tick them all"
One bug was found. "Tides" is the piece in src/trio.tests.

### Bug: with two teachers, a comment can be saved in the take before, for the wrong players
**Input.** Tess and Tom teach Tides, and start their stopwatches together in a new rehearsal.
1. Tom presses "Stop the take" at 0:03, and it's saved.
2. He goes offline at 0:05, and presses "Start a take" from bar 9 at 0:07.
3. Tess, whose connection is good, begins "Warmer" at 0:10 and presses Enter.
4. Tom is back at 0:12, and his take is saved at 0:07.

**Right answer.** "Warmer" is at 0:10, in take 2, bar 9, for the cello and the piano, as it is when nobody goes offline. Or else Tess is told that it isn't. NOTES.md says that a comment is saved at the time when it was begun, with one exception, which lasts "from a stop until the next take". That take had begun three seconds before.

**What it did.** It saved "Warmer" at 0:02.9, in take 1, bar 2. The flute got it, and the cello and the piano didn't. The form showed 0:02.9 and bar 2 as she typed, but nothing warned her, then or once the take arrived. The time when she began it is lost, so Timing can't put it right.

It's saved the same way if Tess is the one who's offline from 0:05 to 0:12, when the server already has Tom's take.

### For the owner to decide
Each of these was seen, follows NOTES.md or README.md, and could hurt someone.
- **A start that's refused or forgotten loses the times of the comments after it.** Tess stopped at 0:03, and her start from bar 9 at 0:07 was refused, since "Time through" said 2. Her comment at 0:10 was saved at 0:02.9, and stayed in bar 2 once she had added the take under Timing. That field stays filled in from the last take, so the slip is easy to make.
- **One click on the map sets a running stopwatch,** with no question and no undo. It went from 0:10 to 0:00, and the next comment was saved in bar 1.
- **Splitting the pickup off as a new section leaves a past rehearsal a bar out.** A five-bar "Tune" became a new "Upbeat", marked as the pickup, and four bars. After "Use the current score", the take still started at bar 1. So the comment on the upbeat was in bar 1 and not bar 0, and the one on the last bar was outside the music.
- **One huge piece slows its players' whole first screen.** With 120 rehearsals of 20,000 bars, each with 500 comments on all of them, that took 25 s. No real piece is like this, but a composer could do it to anyone who has accepted a part.
- **The owner has already accepted these.** A stranger's 12,000 invitations put someone's own pieces a million pixels down their first screen. A first ending that's a section of its own is played again at a D.C. A passage that runs past the last bar isn't flagged, and a player isn't told that comments are outside the music.

### What was tried
All of it ran on the built server, and the page in Chromium. Nothing else went wrong.
- **Bars:** 40 random scores with repeats, endings, D.C.s, pickups and takes. Their 1,000 comments, on and beside barlines, had the bars, passes, order and players that a separate model gave.
- **"Tick them all":** Back while it asks, and an offline press followed by Back, a reload, a sign-out, a closed tab or a long outage. It was also sent by a stranger, by the composer, and with other players' comments in it.
- **Comments:** odd times, words and dates, one that's half written at a reload, one entry sent 16 times by 8 callers, a killed server, and another account signing in while one waits.
- **Takes and recordings:** Timing while someone else marks takes, presses and comments during playback, "Listen", recordings of 50 MB and a byte more, and a stranger asking for one.
- **Size:** 59 parts, 99 takes and nearly 500 comments opened in under 3 s, and new comments kept their times. The first screen counted 200 rehearsals' 99,500 ordinary comments in 0.1 s.
