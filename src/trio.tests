// The piece that most scenes use, and the calls that they share. steps.tests has what they do on
// the page. Ann has composed the piece, and Tess teaches it.
//
// | Section | Bars | A bar takes | Played at                      | By              |
// | Opening | 1-4  | 2 s         | 0:00                           | Flute           |
// | Dance   | 5-8  | 1.5 s       | 0:08, and at 0:14 without 8    | Flute and Cello |
// | Lament  | 9-10 | 4 s         | 0:18.5, to the end at 0:26.5   | Cello and Piano |
import calls
import email { Email }
import time
import server/scenarios { TestClient }
import ../share/presses { Press }
import ../share/remarks { Remark, Words }
import ../share/score { Section }
import ../share/elapsed { Elapsed }
import ./comments { ShownComment }
import ./account { joined }
import ./ensemble { SeatDetails }
import ./invitations
import ./pieces
import ./recordings
import ./rehearsals { RehearsalDetails }
import ./seating { SeatName }
import ./sections
import ./ticks
import ../share/timing { Landmark, Take, Timing }

// Flo plays the flute, Cy the cello and Pia the piano. The last three fields are their parts' ids.
pub data Trio {
  piece: Text,
  ann: TestClient,
  tess: TestClient,
  flo: TestClient,
  cy: TestClient,
  pia: TestClient,
  flute: Text,
  cello: Text,
  piano: Text,
}

pub fn Trio.new() -> Trio {
  ann = joined("ann")
  piece = ann.send(Server.pieces.add("Tides"))
  _ = ann.send(Server.ensemble.add(piece, :teacher, offer_to("tess", "Coach")))
  flute = ann.send(Server.ensemble.add(piece, :player, offer_to("flo", "Flute")))
  cello = ann.send(Server.ensemble.add(piece, :player, offer_to("cy", "Cello")))
  piano = ann.send(Server.ensemble.add(piece, :player, offer_to("pia", "Piano")))
  for section in [
    Section { name: "Opening", bars: 4, tempo: 120, parts: [flute] },
    Section {
      name: "Dance",
      bars: 4,
      beats: 3,
      tempo: 120,
      repeats: 1,
      ending_bars: 1,
      parts: [flute, cello],
    },
    Section { name: "Lament", bars: 2, tempo: 60, parts: [cello, piano] },
  ] {
    _ = ann.send(Server.sections.add(piece, section))
  }

  (tess, flo, cy, pia) = (let_in("tess"), let_in("flo"), let_in("cy"), let_in("pia"))
  Trio { piece, ann, tess, flo, cy, pia, flute, cello, piano }
}

pub fn offer_to(person: Str, name: SeatName) -> SeatDetails {
  SeatDetails { name, email: Email.read("{person}@example.com") }
}

// Accepts every invitation that's waiting.
pub fn accept_all(person: TestClient) {
  for it in person.send(Server.invitations.list()) {
    person.send(Server.invitations.answer(it.piece_id, it.seat_id, :accept))
  }
}

pub fn let_in(name: Str) -> TestClient {
  person = joined(name)
  accept_all(person)
  person
}

pub fn Trio.sections(self) -> List<Section> { copy @ann.send(Server.pieces.get(@piece)).sections }

// Has Ann edit the section at this position.
pub fn Trio.revise(self, position: Size, make_edit: fn(edit Section)) {
  was = copy @sections()[position]
  var now = copy was
  make_edit(edit now)
  _ = @ann.send(Server.sections.update(@piece, was.id, calls.Edit.of(was, now)))
}

pub fn on_day(title: Str, date: Str) -> RehearsalDetails {
  RehearsalDetails { title, date: time.Date.parse(date) else panic("not a date") }
}

// Has Tess add a rehearsal, and returns its id.
pub fn Trio.rehearse(self) -> Text {
  @tess.send(Server.rehearsals.add(@piece, on_day("First reading", "2027-03-01")))
}

pub fn Trio.retime(self, rehearsal: Str, timing: Timing) {
  was = @tess.send(Server.rehearsals.get(@piece, rehearsal)).timing
  _ = @tess.send(Server.rehearsals.retime(@piece, rehearsal, calls.Edit.of(was, timing)))
}

// Has Ann offer someone a second teacher's place.
pub fn Trio.invite_teacher(self, person: Str) {
  _ = @ann.send(Server.ensemble.add(@piece, :teacher, offer_to(person, "Guest")))
}

pub fn Trio.add_teacher(self, person: Str) -> TestClient {
  @invite_teacher(person)
  let_in(person)
}

// Has Ann offer a part to someone else.
pub fn Trio.hand_over(self, part: Str, person: Str) {
  seats = @ann.send(Server.ensemble.list(@piece))
  was = (seats.first_where(seat => seat.id == part) else panic("no such part")).details
  _ = @ann.send(
    Server.ensemble.update(@piece, part, calls.Edit.of(was, offer_to(person, was.name)))
  )
}

// Has Ann remove a part from the ensemble.
pub fn Trio.remove(self, part: Str) {
  seats = @ann.send(Server.ensemble.list(@piece))
  seen = calls.Seen.of(seats.first_where(seat => seat.id == part) else panic("no such part"))
  @ann.send(Server.ensemble.remove(@piece, seen))
}

// ## A rehearsal of it

pub data Run { trio: Trio, id: Text }

pub fn Run.new() -> Run {
  trio = Trio()
  Run { id: trio.rehearse(), trio }
}

pub fn at(typed: Str) -> Elapsed { elapsed.parse(typed) else panic("not a time") }
pub fn remark_at(typed: Str, words: Words) -> Remark { Remark { at: at(typed), words } }

// Each of these has Tess comment, and returns the comment's id.
pub fn Run.add(self, remark: Remark) -> Text {
  @trio.tess.send(Server.comments.add(@trio.piece, @id, remark))
}

pub fn Run.say(self, typed: Str, words: Words) -> Text { @add(remark_at(typed, words)) }

// A comment as Tess sees it.
pub fn Run.comment(self, id: Str) -> ShownComment {
  @comments_for(@trio.tess).first_where(it => it.id == id) else panic("no such comment")
}

pub fn Run.revise(self, id: Str, make_edit: fn(edit Remark)) {
  was = @comment(id).remark
  var now = copy was
  make_edit(edit now)
  _ = @trio.tess.send(Server.comments.update(@trio.piece, @id, id, calls.Edit.of(was, now)))
}

pub fn Run.use_current_score(self) {
  current = calls.Seen.of(@trio.sections())
  @trio.tess.send(Server.rehearsals.use_current_score(@trio.piece, @id, current))
}

pub fn Run.comments_for(self, person: TestClient) -> List<ShownComment> {
  person.send(Server.comments.list(@trio.piece, @id))
}

pub fn Run.words_for(self, person: TestClient) -> List<Text> {
  @comments_for(person).map(comment => Text(comment.remark.words))
}

// Each comment that the server has, such as "0:05 Breathe".
pub fn Run.saved_comments(self) -> List<Text> {
  @comments_for(@trio.tess).map(it => "{it.remark.at} {it.remark.words}")
}

// The call that ticks off the comment at this position in a player's list, as it is now.
pub fn Run.ticking(
  self,
  player: TestClient,
  position: Size,
  is_done: Bool = true,
) -> calls.ExportCall<()> {
  comment = copy @comments_for(player)[position]
  Server.ticks.set_done(comment.id, @trio.piece, @id, comment.version, is_done)
}

// The call that ticks off the whole of a player's list, as it is now.
pub fn Run.ticking_all(self, player: TestClient) -> calls.ExportCall<()> {
  seen = Map.of(@comments_for(player), comment => (comment.id, comment.version))
  Server.ticks.set_all_done(@trio.piece, @id, seen)
}

pub fn Run.address(self) -> Text { "/pieces/{@trio.piece}/rehearsals/{@id}" }

// ## Its takes

pub fn take_from(bar: Int, typed: Str, pass: Int = 1) -> Take {
  Take { id: at(typed).tenths, start: Landmark { bar, pass, at: at(typed) } }
}

pub fn starting(bar: Int, typed: Str) -> Press {
  :start(Landmark { id: at(typed).tenths, bar, at: at(typed) })
}

// They break off in bar 6, go again from bar 3, and skip the repeat.
pub fn three_takes() -> Timing {
  first = Take { ..take_from(1, "0:00"), stop: at("0:10.2") }
  Timing { takes: [first, take_from(3, "0:30"), take_from(9, "0:40")] }
}

pub fn with_three_takes() -> Run {
  run = Run()
  run.trio.retime(run.id, three_takes())
  run
}

pub fn Run.timing(self) -> Timing {
  copy @trio.tess.send(Server.rehearsals.get(@trio.piece, @id)).timing
}

// Each take that the server has, such as "1 at 0:00 to 0:10.2".
pub fn Run.saved_takes(self) -> List<Text> {
  @timing().takes
    .map(it => "{it.start.bar} at {it.start.at}{it.stop.map(stop => " to {stop}") else ""}")
}

pub fn Run.change_takes(self, make_edit: fn(edit List<Take>)) {
  var changed = @timing()
  make_edit(edit changed.takes)
  @trio.retime(@id, changed)
}

// ## Its recording

// There are 8,000 one-byte samples a second, so by default it lasts thirty seconds.
pub fn silence(samples: u32 = 240_000) -> List<u8> {
  var wave = concat(["RIFF"])
  wave.put_le32(36 + samples)
  wave.extend("WAVEfmt ")
  for word in [16, 0x1_0001, 8_000, 8_000, 0x8_0001] { wave.put_le32(u32(word)) }
  wave.extend("data")
  wave.put_le32(samples)
  wave.grow_by(samples, 128)
  wave
}

pub fn uploading(piece_id: Str, rehearsal_id: Str, bytes: [u8]) -> calls.ExportCall<Text> {
  file: calls.Upload<50_000_000> = calls.Upload {
    client_file_name: "sound.wav",
    client_content_type: "audio/wav",
    bytes,
  }

  Server.recordings.add(piece_id, rehearsal_id, file)
}

pub fn Run.recording_id(self) -> Text? {
  @trio.flo.send(Server.rehearsals.get(@trio.piece, @id)).recording_id
}

pub fn Run.add_recording(self, person: TestClient, sound: List<u8> = silence()) {
  _ = person.send(uploading(@trio.piece, @id, sound))
}

pub fn Run.remove_recording(self, person: TestClient) {
  person.send(Server.recordings.remove(@trio.piece, @id, calls.Seen.of(@recording_id())))
}
