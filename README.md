# Rehearsal Notes by Bar

A rehearsal notebook. Teachers comment in minutes and seconds. It unfolds the repeats, finds the bar and the pass, and gives each comment to the players who play there.

- **The composer** enters the piece as sections, with a pickup, repeats, first endings and D.C.s, and invites its players and teachers by email address.
- **A teacher** types comments against a time, a stopwatch or an uploaded recording, and sees who has ticked them off. When the players stop and go back, two buttons mark the takes. If the playing wasn't in tempo, a few landmarks put the comments back on the right bars. On a poor connection they go on typing, and each comment or press waits on their screen until it's saved.
- **A player** gets a checklist by bar, in the order of the unfolded score, to listen to, print, and tick off one by one or all at once.

To start it, with Node 22.15 or later:

    stet run --watch    # serves it at http://127.0.0.1:8081
    stet test           # checks the code and runs its tests
    stet prove          # proves its claims

Create an account with the code that it prints in place of a mail, and press "Try an example". [NOTES.md](NOTES.md) has the rules.

It has three limits that are there to stay.
- **Only a comment that was given a stop's time follows the takes.** Any other keeps its time when they change. That includes one that was saved before comments kept their moment, and one that was begun before its screen heard of a stop, which may then be between takes. Its teacher can edit its time.
- **Repeats, first endings and D.C.s are the only kinds of repeat.** A first ending that's entered as a section of its own is played again at a later D.C. A part plays in a section on every pass or on none, so someone who rests the first time still gets that pass's comments.
- **Accounts have no quotas,** apart from recordings and the counts in NOTES.md. Each rehearsal copies its score, so the largest piece's 200 take 80 MB of memory, and one account may have 200 such pieces. One account can also put 12,000 invitations on someone's first screen.

## What's proved
These hold for every input, on calls that return. They take on trust that Stet's store works as it says, and that sign-in finds the right person and address.

They're about what the server saves and sends, and how bars are worked out and named. What the page hands to that code, and what it then shows, is only tested. A rule that says "no change" or "every change" also covers features that are added later. The rest are about today's.

| Bars and times | Where |
|-|-|
| A score unfolds into just the bars that its repeats, first endings and D.C.s call for, in order. Each has the right number, section and pass, and the time that the beats and tempos give it | share/score.stet, share/score_rules.stet |
| A score is only accepted if any pickup is its first section, and one bar long. That's bar 0 | share/score.stet |
| A rehearsal's timing is only accepted if it has 1 to 100 takes, in order, with up to 100 landmarks and 20,000 bars in all. No take has both an end and a stop | share/timing.stet, share/performance.stet |
| A take follows its rehearsal's score from its starting bar, with no gap, until it's cut off or the piece ends. Its start, its landmarks and its end fall at just the times that were given | share/performance.stet, share/performance_rules.stet, src/rows.stet |
| No take moves another's bars or changes the length of their beats. A take is cut off at its stop or the next take's start, and nothing else cuts a bar | share/performance_rules.stet |
| In a take with no landmarks and no end, every bar that isn't cut lasts just as long as it does in the score | share/performance_rules.stet |
| Converting a take, bar and pass to its starting time and back gives the same take, bar and pass, whatever the timing. No moment has two bars | share/performance.stet |
| A saved press of "Stop the take" or "Start a take" does that at just the time that was sent, and changes no other timing. Sending it again changes nothing | share/marks.stet, src/rehearsals.stet |
| From a stop until the next take, a new comment is given the tenth of a second before that stop. Otherwise it's given the clock's time. This goes by the takes that its teacher's screen has heard of | share/marks.stet |
| A comment that has kept its moment has the time that the takes now give it, if a later take had started by then, and otherwise its first time. So it's never in a take before the one that it was begun in. The lists, the players that it reaches and its ticks all go by that time. Any other comment keeps its time | share/marks.stet, share/delivery.stet, src/comments.stet |
| A time of up to 100,000 minutes reads back just as it was written | share/elapsed.stet |
| A moment is named by its bar, section and beat, and its pass if the bar has several. A passage is only named as a range, such as "Bars 3–4", if it's each of those once, on one pass. Any other is named by both ends. Takes are named if there are several | site/src/wording.stet, share/performance.stet |
| No change to a piece's score moves a past rehearsal's bars. A rehearsal's score can only be replaced by its piece's current one | src/state.stet |

| Comments and ticks | Where |
|-|-|
| A comment reaches the parts that it names or that play in its bars, and no others | share/delivery.stet |
| A new comment is saved with the words, the times and the named parts that were sent, and with its moment unless it has an end. Sending it again changes nothing, for as long as its rehearsal lasts | src/comments.stet, src/state.stet |
| A player's list has every comment that reaches a part of theirs, once, and no others. The composer's and the teachers' lists have them all | src/comments.stet |
| Each list is in the order of the unfolded score, by a comment's first bar and then by its time. Those with no bar come first if they're before the music, and otherwise last | src/comments.stet, share/delivery.stet |
| The server can only read a saved comment through one check of who may see it. That the check is given the right piece and rehearsal is proved for the list and for ticking, and only tested for editing and deleting | src/comment_access.stet, src/main.stet |
| A player can tick a comment just when they get it, and their page has it as it is now. It's done for them just when they themselves have ticked it as it is now | src/ticks.stet, src/comments.stet |
| Every edit of a comment's words or times makes it to do again, and so does moving it off the bars and passes that were ticked. For the middle of a passage that jumps, as at a repeat, that relies on a hash, which is only tested | src/state.stet, src/rows.stet, share/route.stet |
| "Tick them all" is accepted from someone in the piece just when their page has every comment that they have left, as it is now. It's saved whole or not at all, and their list then has nothing to do. It changes nothing but their own ticks on those comments | src/ticks.stet |
| No change makes or removes someone else's tick, except by deleting its comment | src/state.stet |
| The composer and the teachers are told each part that a comment reaches, and whether its present player has done it. Other players aren't, and someone else's tick makes no difference to their list or to a rehearsal's counts | src/comments.stet, src/privacy.stet |

| Who may do what | Where |
|-|-|
| The check of someone's role lets anyone in a piece read it, its composer change it, the composer and the teachers run rehearsals, and the teachers comment. It lets nobody else | src/access.stet |
| A stranger who asks for a piece, its ensemble, its rehearsals or its comments gets the same refusal as if it didn't exist, and it isn't among their pieces. The ensemble's list has addresses only for the composer | src/privacy.stet, src/pieces.stet, src/ensemble.stet |
| An invitation can be answered by the account with its address, and by no other. Who can see it is only tested | src/invitations.stet |
| No change to a piece is made by anyone but its composer, apart from accepting or declining an offered place, or leaving one's own. No change puts someone else in a place. That a place only goes to whoever was invited is proved just of today's way to answer | src/state.stet |
| No change to a rehearsal or its takes is made by anyone but the composer or a teacher | src/state.stet |
| No change to a comment is made by anyone but its own teacher, unless the composer deletes its rehearsal | src/state.stet |

## What's checked at every save
A score can be played, a rehearsal's timing fits its score, no row outlives the one that it belongs to, and only staff set someone else's name. A change that would break one of these is refused.

## What's only tested
- That a sensible score or timing is accepted. Generated scores are also compared with a model that reads them as a player would (share/score.tests), and generated takes with one that listens a tenth at a time (share/performance.tests).
- How the bars between a take's start, landmarks and end are spaced, and that they keep to the written tempos after its last landmark (share/timing.tests).
- The ten hours, the words of each refusal, and that a tick outlasts its take's number (share/performance.tests, src/takes.tests).
- That an older rehearsal opens as one take, with its ticks (src/rows.tests). Starting on the last release's own data was only tried by hand.
- That two passages which jump differently get different SHA-256 hashes (src/rows.tests).
- That the other changes work for those who may make them, and save what was asked, as when a new rehearsal copies its piece's score. Each kind of person tries the calls on a piece in src/outsiders.tests, and src/model.tests compares generated rehearsals, and their counts, with a plain model.
- That a refused change, an invitation, a recording or a count gives nothing else away to a stranger, a resting player or another player (src/access.tests, src/ensemble.tests, src/recordings.tests). Nothing checks how long a reply takes. An id shows when its row was made.
- Ordinals such as "2nd", the sections named for a passage, and the times that the Score screen and the map give for a bar.
- That a new rehearsal starts on the pickup, and that its takes and landmarks stay on their music when the mark comes or goes (share/timing.tests, src/pickups.tests).
- Which time a new comment or a press reads from the stopwatch, the recording or the map (src/comment_times.tests, src/marking_takes.tests), and that the stopwatch keeps its time, and asks before a click on the map loses it (src/stopwatch.tests).
- That a comment which is given a stop's time is sent with its moment, and that typing a time or an end drops that and other edits don't (src/late_takes.tests).
- That a half-written comment comes back as it was left, and only to its own teacher, rehearsal and tab (src/half_written.tests).
- That the page keeps each entered comment or press, under one id, and shows it until it's saved, and that a press counts meanwhile (src/poor_connection.tests, src/marking_takes.tests).
- That "Tick them all" sends the list that was on the screen when it asked, shows at once and goes back if it fails, and that the counts on other screens follow (src/ticking_all.tests, src/model.tests).
- Everything else on the page, including lost replies, stale screens and people acting at once.
- That "Listen" and the map go to their own bar, or say that the recording doesn't go that far or has failed, and that it plays again afterward. That's on the built server, and only in Chromium (test/listening.py, test/failed_listening.py, slow/outage.py).
- The largest piece and rehearsal, on the built server (test/largest.py).

## The code
- share/ has the music's arithmetic, which the server and the page both use. Start with timeline.stet, the unfolded score, and then timing.stet and performance.stet, which have the takes.
- src/ is the server. rows.stet and state.stet have its data and rules, and access.stet says who may do what. privacy.stet has only proofs.
- site/ is the page, which starts in site/src/app.stet.
- proofs/found/ has the proofs that took a long search, which `stet prove` saves.
- The .tests files are the tests. Most scenes use the piece in src/trio.tests.
- test/ has scripts that run the built server, for `stet test --scripts`. The one in slow/ is run by hand, as its first lines say.

The page uses Stet's look, dialogs, menus, tabs, toasts, tooltips, MultiSelect, drafts, uploads, sortable list and data table. It leaves out widgets/shortcuts, since a teacher's hands stay in the comment's field, where single keys don't work. The links between a piece's screens aren't widgets/tabs, since each has an address. The ensemble and the unsaved comments and presses are plain lists and not extra/data_table, since they have nothing to sort or compare. Those wait in a storage.slot and not in drafts.Autosave, which keeps one draft for a form, or storage.records, which a sign-out erases.

## Accounts
Anyone can join, with a code that's mailed to their address, unless share/joining.stet says otherwise. The site's staff invite and disable accounts, and admins give those roles and can demote or disable each other. Neither can see into a piece. Recordings may take 2 GB for each person and 50 GB in all, which src/state.stet sets.

## Putting it online
A public site should turn off joining, in share/joining.stet, since there are no quotas to stop a stranger from filling the server.

Stet's pages are experimental. After a change to the saved types, run `stet accept` and commit saved/. An earlier release may not start on data that a later one has written, so take a backup before you upgrade.

For a hosting service, run `stet release --verify --target x86_64-linux-gnu` and then `stet deploy docker`, which adds a Dockerfile and out/backup. Ship everything in out/, and give it these settings. `stet doc DEPLOY BACKUPS` has the rest.
- HOST=0.0.0.0 serves other machines, and PORT is 8080 by default. HOSTS lists the names that people call it by, separated by commas, such as notes.example.com or a router's nas.lan or nas.fritz.box. The server refuses any other, apart from an address or a local name such as localhost.
- STET_BEHIND_PROXY=https says that a proxy in front of it handles TLS. With no proxy, as on a local network, set it to `none`. Passwords and cookies then travel unencrypted.
- DATA is the folder that it saves in, which has to be on a disk that lasts. After the first start, set DATA_THERE=1, so that it won't start empty if that disk is missing. Back it up with `out/backup --from FOLDER --to NEW_FOLDER`, and never with cp.
- ADMIN_EMAIL and ADMIN_PASSWORD add an admin. Use an address that's yours, since its mail can reset the password. If no admin can sign in, a new address adds another.
- SMTP is the mail relay's HOST:PORT, and SMTP_LOGIN is user:password@HOST if it needs a login. MAIL_FROM is the sender's address, and SITE_URL is where a mail's links lead.
