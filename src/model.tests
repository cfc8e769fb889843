// Generated rehearsals of the trio's piece, on the real server and in a plain model of NOTES.md.
// The model has its bars written out by hand, and shares no arithmetic with the server.
import calls { Seen }
import server/scenarios { TestClient, kill, start }
import ../share/elapsed { Elapsed }
import ../share/remarks { Remark }
import ../share/timing { Landmark, Take, Timing }
import ./comments
import ./main { play }
import ./pieces
import ./rehearsals
import ./trio { Run, at, take_from }
import ./ticks

with scenarios

type Player = flo | cy | pia

// These are on and around the barlines where the players change, and past the end.
table Time | tenths: Size {
  opening  | 10
  late     | 79
  dance    | 80
  again    | 170
  lament   | 185
  later    | 210
  over     | 300
}

// After the first take they may break off and go back, or go straight into the Dance's repeat
// again.
type Retake = no_more | after_a_stop | at_once

type Position = Int where 0 <= it <= 2

type Step =
  | say(at: Time, until: Time?, named: Player?)
  | reword(Position)
  | name(Position, Player?)
  | delete(Position)
  | tick(Player, Position)
  | untick(Player, Position)
  | look(Player)
  | tick_all(Player)
  | start_late(Bool)
  | retake(Retake)
  | write_ending(Bool)
  | use_current_score
  | crash

type Steps = List<Step> where it.size <= 12

// A tick keeps the words and the bars that were on its player's screen. `shown` has those from when
// they last looked at their whole list.
data Note {
  id: Text,
  at: Int,
  until: Int?,
  named: Player?,
  words: Text,
  ticks: Map<Player, (Text, List<Text>)> = Map(),
  shown: Map<Player, (Text, List<Text>)> = Map(),
}

// `presses` has what each player's "Tick them all" would send, from when they last looked.
data Model {
  notes: List<Note> = [],
  presses: Map<Player, calls.ExportCall<()>> = Map(),
  delay: Int = 0,
  retake: Retake = :no_more,
  score_has_ending: Bool = true,
  rehearsal_has_ending: Bool = true,
}

data Bar { name: Text, length: Int, players: List<Player> }

fn Model.page(self) -> List<Bar> {
  dance = if @rehearsal_has_ending { "5 6 7 8 5' 6' 7'" } else { "5 6 7 8 5' 6' 7' 8'" }
  passages: List<(Text, Int, List<Player>)> = [
    ("1 2 3 4", 20, [:flo]),
    (dance, 15, [:flo, :cy]),
    ("9 10", 40, [:cy, :pia]),
  ]
  passages.flat_map(((names, length, players)) => {
    names.words().list().map(name => Bar { name, length, players })
  })
}

// Each take's first bar, when it starts, and when it's cut off.
fn Model.takes(self) -> List<(Text, Int, Int)> {
  match @retake {
    :no_more => [("1", @delay, 999)]
    :after_a_stop => [("1", @delay, 170), ("3", 185, 290), ("9", 290, 999)]
    :at_once => [("1", @delay, 185), ("5'", 185, 999)]
  }
}

fn Model.timing(self) -> Timing {
  first = Take { start: Landmark { bar: 1, at: Elapsed(@delay) } }
  Timing {
    takes: match @retake {
      :no_more => [first]
      :after_a_stop => [
        Take { ..first, stop: at("0:17") },
        take_from(3, "0:18.5"),
        take_from(9, "0:29"),
      ]
      :at_once => [first, take_from(5, "0:18.5", pass: 2)]
    },
  }
}

// The bars that a note is about, as they were heard.
fn Model.bars(self, note: Note) -> List<Bar> {
  var found = List<Bar>()
  page = @page()
  for (first, began, cutoff) in @takes() {
    var clock = began
    for bar in page[(page.find_where(it => it.name == first) else panic("no such bar"))..] {
      if max(clock, note.at) < min(min(clock + bar.length, cutoff), note.until else note.at + 1) {
        found.push(bar)
      }

      clock += bar.length
    }
  }

  found
}

fn Model.on_screen(self, note: Note) -> (Text, List<Text>) {
  (note.words, @bars(note).map(bar => bar.name))
}

fn Model.gets(self, player: Player, note: Note) -> Bool {
  note.named == player or @bars(note).any(bar => bar.players.has(player))
}

fn Model.has_done(self, player: Player, note: Note) -> Bool {
  note.ticks.get(player) == @on_screen(note)
}

fn client(run: Run, player: Player) -> TestClient {
  match player {
    :flo => run.trio.flo
    :cy => run.trio.cy
    :pia => run.trio.pia
  }
}

fn part(run: Run, player: Player) -> Text {
  match player {
    :flo => run.trio.flute
    :cy => run.trio.cello
    :pia => run.trio.piano
  }
}

fn parts(run: Run, player: Player?) -> List<Text> {
  if player is some(named) { [part(run, named)] } else { [] }
}

fn Model.apply(edit self, run: Run, step: Step, words: Text) {
  match step {
    :say(begin, end, named) => {
      until = if end is some(time) and time.tenths > begin.tenths {
        some(time.tenths)
      } else {
        none
      }

      id = run.add(Remark {
        at: Elapsed(begin.tenths),
        until: until.map(tenths => Elapsed(tenths)),
        words,
        named: parts(run, named),
      })

      @notes.push(Note { id, at: begin.tenths, until, named, words })
    }
    :reword(i) => if i < @notes.size {
      run.revise(@notes[i].id, remark => remark.words = words)
      @notes[i].words = words
    }
    :name(i, named) => if i < @notes.size {
      run.revise(@notes[i].id, remark => remark.named = parts(run, named))
      @notes[i].named = named
    }
    :delete(i) => if i < @notes.size {
      id = @notes.remove(i).id
      seen = Seen.of(run.comment(id).remark)
      run.trio.tess.send(Server.comments.delete(run.trio.piece, run.id, id, seen))
    }
    :tick(player, i) => @set_done(run, player, i, is_done: true)
    :untick(player, i) => @set_done(run, player, i, is_done: false)
    :look(player) => @look(run, player)
    :tick_all(player) => @tick_all(run, player)
    :start_late(is_late) => {
      @delay = if is_late { 15 } else { 0 }
      run.trio.retime(run.id, @timing())
    }
    :retake(retake) => {
      @retake = retake
      run.trio.retime(run.id, @timing())
    }
    :write_ending(has_ending) => {
      run.trio.revise(1, section => section.ending_bars = if has_ending { 1 } else { 0 })
      @score_has_ending = has_ending
    }
    :use_current_score => {
      run.use_current_score()
      @rehearsal_has_ending = @score_has_ending
    }
    :crash => {
      kill()
      start([])
    }
  }
}

// They try it whether or not they get the comment.
fn Model.set_done(edit self, run: Run, player: Player, i: Position, is_done: Bool) {
  note = copy @notes.get(i) else return
  version = run.comment(note.id).version
  call = Server.ticks.set_done(note.id, run.trio.piece, run.id, version, is_done)
  status = client(run, player).post_call(call).status()
  expect status == if @gets(player, note) { 200 } else { 404 }
  if status != 200 { return }
  if is_done {
    @notes[i].ticks[player] = @on_screen(note)
  } else {
    _ = @notes[i].ticks.swap_remove(player)
  }
}

fn Model.look(edit self, run: Run, player: Player) {
  @presses[player] = run.ticking_all(client(run, player))
  for i, note in copy @notes {
    _ = @notes[i].shown.swap_remove(player)
    if @gets(player, note) { @notes[i].shown[player] = @on_screen(note) }
  }
}

fn Model.tick_all(edit self, run: Run, player: Player) {
  if not @presses.has(player) { @look(run, player) }
  has_read_all = @notes.all(note => {
    not @gets(player, note) or @has_done(player, note) or note.shown.get(player) == @on_screen(note)
  })

  press = @presses.get(player) else panic("they have looked")
  expect client(run, player).post_call(press).status() == if has_read_all { 200 } else { 400 }
  if not has_read_all { return }
  for i, note in copy @notes {
    if @gets(player, note) { @notes[i].ticks[player] = @on_screen(note) }
  }
}

fn Model.in_practice_order(self) -> List<Note> {
  by_time = @notes.sorted_by(note => note.at)
  barless = by_time.filter(note => @bars(note).is_empty())
  barless.filter(note => note.at < @delay)
    + @page().flat_map(bar => by_time.filter(note => @bars(note).first() == bar))
    + barless.filter(note => note.at >= @delay)
}

fn Model.check(self, run: Run) {
  in_order = @in_practice_order()
  for player in Player.all {
    theirs = in_order.filter(note => @gets(player, note))
    expect run.comments_for(client(run, player)).map(it => (Text(it.remark.words), it.is_done))
      == theirs.map(note => (note.words, @has_done(player, note)))

    left = theirs.count(note => not @has_done(player, note))
    listed = client(run, player).send(Server.rehearsals.list(run.trio.piece))
    expect (listed[0].comments, listed[0].to_do) == (theirs.size, left)
    expect client(run, player).send(Server.pieces.list())[0].to_do == left
  }

  expect run.comments_for(run.trio.tess).map(it => it.readers.map(of => (of.part_id, of.is_done)))
    == in_order.map(note => {
      Player.all.filter(it => @gets(it, note)).map(it => (part(run, it), @has_done(it, note)))
    })
}

// Most steps need comments and ticks to act on, so every run begins with these.
const first_steps: List<Step> = [
  :say(:again, :later, none),
  :say(:dance, none, :pia),
  :tick(:flo, 0),
  :tick(:cy, 0),
  :tick(:cy, 1),
]

fn compare(steps: [Step]) {
  play(() => {
    run = Run()
    var model = Model {}
    for i, step in first_steps + steps {
      model.apply(run, step, words: "Step {i}")
      if i + 1 >= first_steps.size { model.check(run) }
    }
  })
}

test "each player's checklist and the teacher's view follow a plain model" (steps: Steps) {
  set_time_limit(120s)
  compare(steps)
}

test "a tick counts again if its comment comes back to the very bars that were ticked" {
  compare([
    :write_ending(false), :use_current_score, :write_ending(true), :use_current_score,
    :start_late(true), :crash, :start_late(false),
  ])
}

test "checklists and ticks follow the takes as they come and go" {
  compare([
    :say(:later, none, none), :say(:late, :over, none), :say(:opening, none, :cy),
    :say(:again, none, :cy), :retake(:after_a_stop), :tick(:flo, 0), :start_late(true),
    :retake(:at_once), :crash, :retake(:no_more),
  ])
}

test "ticking them all only works from a list that has what's left, as it is now" {
  compare([
    :look(:flo), :look(:pia), :say(:opening, none, none), :tick_all(:flo), :tick_all(:pia),
    :look(:flo), :reword(1), :tick_all(:flo), :tick(:flo, 1), :tick_all(:flo),
    :look(:cy), :start_late(true), :tick_all(:cy), :start_late(false), :untick(:cy, 0), :delete(1),
    :tick_all(:cy), :crash,
  ])
}
