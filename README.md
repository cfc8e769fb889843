# Rehearsal Notes by Bar

This web app is a notebook for music rehearsals. Teachers talk in minutes and seconds, while players think in bars, the numbered measures of the music. The app works out which bar a teacher's comment is about, and gives it to the players who play there. Each player then ticks off their own comments.

## Try it
You need Stet, and Node 22.15 or later. Start the server from this folder:

    stet run --watch

1. Open http://127.0.0.1:8081 and press "Create an account". Give any email address, a name and a password, and press "Join".
2. No mail is sent yet, so the server prints it in your terminal, as "Your code to join". Copy that code into the page, and press "Join" again.
3. Press "Try an example". This makes a piece of your own, in which you're the composer, the teacher and the cellist.
4. Open the rehearsal "First reading", and type `1:05` under At. The form shows "Bar 15, 2nd time", "The ferry, beat 1" and "Goes to Flute, Violin, Cello, Piano".
5. Type `Lighter` under Comment, and press Enter.
6. Press "My part" to see the cellist's list. "Lighter" is the fourth of six comments, just after the one on bars 13–16.
7. Tick its box. The list now says "1 of 6 ticked off", and under "All comments" that comment has a tick beside Cello.

## Use it with your own piece
**The composer** presses "New piece". Under Ensemble they add the parts and the teachers, and invite people to those places by email address. Under Score they enter the music as sections, each with its bars, beats, tempo, repeats and players. A section can have a first ending, or go back to an earlier one, as at a D.C. The first can be a pickup, which is a short bar before bar 1.

**A teacher** adds a rehearsal and comments on it. They can type a comment's time, or let it take the time from the stopwatch or from an uploaded recording. They can also give it an end, so that it covers a passage, and name players who should get it even though they rest. They see who has ticked each comment off. On a poor connection they can go on typing, and each comment waits on their screen until it's saved.

**A player** gets a checklist of their own comments, in the order in which the piece is played. They can listen to each one's bar if there's a recording, print the list, and tick the comments off one by one or all at once.

### When the playing doesn't follow the score
The app *unfolds* the score, which means that it writes out the repeats, so that it knows when each bar is due. A bar that's repeated has several *passes*, such as "Bar 15, 2nd time". A real rehearsal seldom keeps to that plan, and a teacher can say how it went:

- A *take* is one stretch of playing. When the players break off, the teacher presses "Stop the take". When they go again, the teacher types the bar and presses "Start a take". Takes can also be added or corrected afterward, under Timing.
- A *landmark* says when a bar was really reached, if the playing wasn't in tempo. It's added under Timing, and the bars between landmarks are spaced to fit.
- A comment that's begun after a stop is usually about what was just played, so it's given the time just before that stop. It also *keeps its moment*, which is when it was really begun. If it turns out that the next take had already started by then, the comment moves to that take. This is called *following the takes*, and typing a time or an end turns it off.

Whenever the timing changes, the comments move to the right bars and players. [NOTES.md](NOTES.md) has the exact rules, and how large a piece can be.

## Limits
- **Only a comment that was given a stop's time follows the takes.** Any other keeps its time when they change. That includes one that was saved before comments kept their moment, and one that was begun before its screen heard of a stop, which may then be between takes. Its teacher can edit its time.
- **Two teachers who press "Start a take" for one restart make two takes.** Either can remove the extra one under Timing.
- **Repeats, first endings and D.C.s are the only kinds of repeat.** A first ending that's entered as a section of its own is played again at a later D.C. A part plays in a section on every pass or on none, so someone who rests the first time still gets that pass's comments.
- **After a pickup is split off as a new section, a past rehearsal still starts at bar 1.** So once it uses the new score, its comments are a bar out until its start is changed under Timing.
- **A recording that the browser can't play is accepted.** An AIFF file is one, in Chromium. The rehearsal's screen then says that it couldn't be loaded or played.
- **Part names that differ only in their inner spaces are accepted.** They look alike on the page, so a teacher could name the wrong one.
- **A huge piece can slow its players' first screen.** With 120 rehearsals of 20,000 bars, each with 500 comments on all of those bars, it took 25 seconds to open.
- **Accounts have no quotas,** apart from recordings and the sizes in NOTES.md. Each rehearsal copies its score, so the largest piece's 200 take 80 MB of memory, and one account may have 200 such pieces. One account can also put 12,000 invitations on someone's first screen.

## What's proved
Stet's compiler proves these for every input, on calls that return. The proofs take on trust that Stet's store works as it says, and that sign-in finds the right person and address. They cover what the server saves and sends, and how bars are worked out and named. What the page hands to that code, and what it then shows, is only tested. A sentence that begins "No change" also covers features that are added later.

**Bars and times**
- A score unfolds into just the bars that its repeats, first endings and D.C.s call for, each with the right number, pass and time. A score is only accepted if any pickup is its first section, and one bar long.
- A take follows the score from its starting bar until it stops, the next take starts or the piece ends. Its start, landmarks and end fall at just the times that were given, and with no landmarks or end it keeps to the written tempos. No take moves another's bars.
- Converting a take, bar and pass to its starting time and back gives the same take, bar and pass. No moment has two bars, and a time of up to 100,000 minutes reads back just as it was written.
- A moment is named by its own bar, and by its pass if the bar has several. A passage is only named as a range, such as "Bars 3–4", if it's each of those bars once, on one pass.
- A saved press of "Stop the take" or "Start a take" does that at the time that was sent, and changes no other timing. Sending it again changes nothing.
- From a stop until the next take, a new comment is given the tenth of a second before that stop, going by the takes that its teacher's screen has heard of. One that has kept its moment is never left in a take before the one that it was begun in. Any other keeps its time.
- No change to a piece's score moves a past rehearsal's bars.

**Comments and ticks**
- A new comment is saved with the words, times and names that were sent. Sending it again changes nothing, for as long as its rehearsal lasts.
- A comment reaches the parts that it names or that play in its bars, and no others. A player's list has each comment that reaches them once, in the order of the unfolded score. The composer's and the teachers' lists have them all.
- A player can tick a comment just when they get it and have seen it as it is now. It's done for them just when they themselves have ticked it as it is now.
- An edit of a comment's words or times makes it to do again, and so does moving it off the bars that were ticked. For the middle of a passage that jumps, as at a repeat, that relies on a hash, which is only tested.
- "Tick them all" is saved whole or not at all, and just when the player has seen all that they have left. It leaves them nothing to do in that rehearsal, and changes only their own ticks.
- No change makes or removes someone else's tick, except by deleting its comment. The composer and the teachers are told who has ticked what, and another player's tick makes no difference to a player's list or to a rehearsal's counts.

**Who may do what**
- The check of someone's role lets anyone in a piece read it, its composer change it, the composer and the teachers run rehearsals, and the teachers comment. It lets nobody else.
- A stranger who asks for a piece, its ensemble, its rehearsals or its comments gets the same refusal as if it didn't exist. The ensemble's list has addresses only for the composer.
- The server can only read a saved comment through one check of who may see it. That the check is given the right piece and rehearsal is proved for the list and for ticking, and only tested for editing and deleting.
- An invitation can be answered by the account with its address, and by no other. Who can see it is only tested.
- No change to a piece is made by anyone but its composer, apart from accepting or declining an offered place, or leaving one's own. No change puts someone else in a place.
- No change to a rehearsal is made by anyone but the composer or a teacher. No change to a comment is made by anyone but its own teacher, unless the composer deletes its rehearsal.

A few more rules aren't proved, but are checked at every save, which is refused if it would break one. A score can be played, a rehearsal's timing fits its score, nothing outlives the piece, rehearsal or comment that it belongs to, and only staff set someone else's name.

## What's only tested
- **The rest of the page is only tested,** including lost replies, stale screens and people acting at once. That covers which time a comment or a press reads from the stopwatch, the recording or the map, and that typing a time or an end stops a comment from following the takes. It also covers keeping the stopwatch, a half-written comment, and whatever is waiting to be saved.
- **Playing a recording** is only tested in Chromium, on the built server. The tests check that "Listen" and the map go to their own bar, or say why they can't.
- **That sensible scores and timings are accepted** is tested by comparing generated ones with plain models. Tests also cover how bars are spaced between landmarks, the limit of ten hours, renumbering for a pickup, and wording such as "2nd" or a refusal's reason.
- **That the other changes work for those who may make them,** and save what was asked, is tested by having each kind of person try each call. Generated rehearsals are also compared with a plain model.
- **That nothing else is given away** to a stranger or another player, by a refusal, an invitation, a recording or a count, is tested. Nothing checks how long a reply takes, and an id shows when its row was made.
- **Older data** is tested in that a rehearsal from before there were takes opens with its ticks. Starting on the last release's own data was only tried by hand.
- **The largest piece and rehearsal** are tried on the built server.

## The code
    stet test              # checks the code and runs its tests
    stet test --scripts    # also runs the scripts in test/, on the built server
    stet prove             # proves its claims

- share/ has the music's arithmetic, which the server and the page both use. Start with timeline.stet, the unfolded score, and then timing.stet and performance.stet, which have the takes. remarks.stet has a comment's time, and delivery.stet its bars and players.
- src/ is the server. rows.stet and state.stet have its data and rules, and access.stet says who may do what.
- site/ is the page, which starts in site/src/app.stet.
- What's proved is written as `claim` lines beside the code, and in privacy.stet and the files whose names end in _rules. `stet prove` saves the proofs that took a long search in proofs/found/.
- The .tests files are the tests, and [AGENTS.md](AGENTS.md) says where each subject's are. The script in slow/ is run by hand, as its first lines say.

## Accounts
Anyone can join, with a code that's mailed to their address, unless share/joining.stet says otherwise. The site's staff invite and disable accounts, and admins give those roles and can demote or disable each other. Neither can see into a piece. Recordings may take 2 GB for each person and 50 GB in all, which src/state.stet sets.

## Putting it online
A public site should turn off joining, in share/joining.stet, since there are no quotas to stop a stranger from filling the server.

Stet's pages are experimental. After a change to the saved types, run `stet accept` and commit saved/. An earlier release may not start on data that a later one has written, so take a backup before you upgrade.

For a hosting service, run `stet release --verify --target x86_64-linux-gnu` and then `stet deploy docker`, which adds a Dockerfile and out/backup. Ship everything in out/, and give it these settings. `stet doc DEPLOY BACKUPS` has the rest.
- HOST=0.0.0.0 serves other machines, and PORT is 8080 by default. HOSTS lists the names that people call it by, separated by commas, such as notes.example.com or a router's nas.lan or nas.fritz.box. The server refuses any other, apart from an address or a local name such as localhost.
- STET_BEHIND_PROXY=https says that a proxy in front of it handles TLS. With no proxy, as on a local network, set it to `none`. Passwords and cookies then travel unencrypted.
- DATA is the folder that it saves in, which has to be on a disk that lasts. After the first start, set DATA_THERE=1, so that it won't start empty if that disk is missing. Back it up with `out/backup --from FOLDER --to NEW_FOLDER`, and never with cp.
- ADMIN_EMAIL and ADMIN_PASSWORD add an admin. Use an address that's yours, since its mail can reset the password. If no admin can sign in, a new address adds another.
- SMTP is the mail relay's HOST:PORT, and SMTP_LOGIN is user:password@HOST if it needs a login. MAIL_FROM is the sender's address, and SITE_URL is where a mail's links lead.
