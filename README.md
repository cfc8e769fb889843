# Rehearsal Notes by Bar

A rehearsal notebook. Teachers comment in minutes and seconds. It unfolds the repeats, finds the bar and the pass, and gives each comment to the players who play there.

- **The composer** enters the piece as sections, with repeats, first endings and D.C.s, and invites its players and teachers by email address.
- **A teacher** types comments against a time, a stopwatch or an uploaded recording, and sees who has ticked them off. If the playing wasn't in tempo, a few landmarks put the comments back on the right bars.
- **A player** gets a checklist by bar, in performance order, to tick off, listen to or print.

To start it, with Node 22.15 or later:

    stet run --watch    # serves it at http://127.0.0.1:8081
    stet test           # checks the code and runs its tests
    stet prove          # proves its claims

Create an account with the code that it prints in place of a mail, and press "Try an example". [NOTES.md](NOTES.md) has the rules, and the questions that the brief left open.

## What's proved
These hold for every input, given that Stet's store works as it says.

| Rule | Where |
|-|-|
| Converting a bar and pass to its starting time and back gives the same bar and pass, in any timeline, however it was retimed. Every bar that's played has a starting time, and every moment of the music has just one bar | share/timeline.stet |
| A time of up to ten weeks reads back just as it was written | share/elapsed.stet |
| A comment reaches the parts that it names or that play in its bars, and no others | share/delivery.stet |
| Only one function can look inside a saved comment. Given a rehearsal's timeline, it opens it for the composer, the teachers and the players whom it reaches, and for nobody else. The function that gathers them puts them in order of time | src/comment_access.stet, src/main.stet |
| The check that lets someone at a piece passes only its composer and those who hold a place in it. An invitation is only found for the address that it's to | src/access.stet |
| No mutation makes or removes someone else's tick, except with its comment. A comment counts as done for a player just when their own tick is of its present version | src/state.stet, src/comment_access.stet |
| No mutation lets anyone but the composer change a piece, apart from taking or declining an offered place or leaving their own. None puts someone else in a place | src/state.stet |
| No mutation lets anyone but the composer or a teacher change a rehearsal, or anyone but its teacher write, change or delete a comment, unless the composer deletes its rehearsal | src/state.stet |

## What's only tested
- Unfolding repeats, and working out each bar's time from tempos and landmarks. These are compared with hand-worked answers, and plain repeats with a simple model too.
- That each export asks for the right access and passes the right timeline and address, and that an edit gives a comment a new version.
- That strangers, resting players and other players learn nothing from any route (src/access.tests). That test prints the few calls that it couldn't make up.
- Everything on the page, including lost replies, stale screens and people acting at once. A recording's playback was only tried by hand, in Chromium.
- The largest piece and rehearsal, on the built server (test/largest.py).

Three more rules are checked at every save: a score can be played, a rehearsal's timing fits its score, and no row outlives the one that it belongs to.

## The code
- share/ has the music's arithmetic, which the server and the page both use. Start with timeline.stet.
- src/ is the server. rows.stet and state.stet have its data and rules, and access.stet says who may do what.
- site/ is the page, which starts in site/src/app.stet.
- The .tests files are the tests. Most scenes use the piece in src/trio.tests.

The page uses Stet's look, dialogs, menus, tabs, toasts, tooltips, MultiSelect, uploads, sortable list and data table. It leaves out widgets/shortcuts, since a teacher's hands stay in the comment's field, where single keys don't work. The links between a piece's screens aren't widgets/tabs, since each has an address. The ensemble is a plain list and not extra/data_table, since it has nothing to sort or compare.

## Accounts
Anyone can join, with a code that's mailed to their address, unless share/joining.stet says otherwise. The site's staff invite and disable accounts, and admins give those roles and can demote or disable each other. Neither can see into a piece. Recordings may take 2 GB for each person and 50 GB in all, which src/state.stet sets.

## Putting it online
Stet's pages are experimental. After a change to the saved types, run `stet accept` and commit saved/.

For a hosting service, run `stet release --verify --target x86_64-linux-gnu` and then `stet deploy docker`, which adds a Dockerfile and out/backup. Ship everything in out/, and give it these settings. `stet doc DEPLOY BACKUPS` has the rest.
- HOST=0.0.0.0 serves other machines, and PORT is 8080 by default. HOSTS lists the names that people call it by, separated by commas, such as notes.example.com or a router's nas.lan or nas.fritz.box. The server refuses any other, apart from an address or a local name such as localhost.
- STET_BEHIND_PROXY=https says that a proxy in front of it handles TLS. With no proxy, as on a local network, set it to `none`. Passwords and cookies then travel unencrypted.
- DATA is the folder that it saves in, which has to be on a disk that lasts. After the first start, set DATA_THERE=1, so that it won't start empty if that disk is missing. Back it up with `out/backup --from FOLDER --to NEW_FOLDER`, and never with cp.
- ADMIN_EMAIL and ADMIN_PASSWORD add an admin. Use an address that's yours, since its mail can reset the password. If no admin can sign in, a new address adds another.
- SMTP is the mail relay's HOST:PORT, and SMTP_LOGIN is user:password@HOST if it needs a login. MAIL_FROM is the sender's address, and SITE_URL is where a mail's links lead.
