import ./score { plain }

fn from_bar(bar: Int, at: Size) -> Landmark { Landmark { id: 1, bar, at: Elapsed(at) } }

// The first take is followed by talk, and the second stops just as the third begins.
const evening = Timing {
  takes: [
    Take { start: from_bar(1, 50), stop: Elapsed(120) },
    Take { start: from_bar(3, 300), landmarks: [from_bar(4, 330)], stop: Elapsed(400) },
    Take { start: from_bar(9, 400), end: Elapsed(500) },
  ],
}

fn after(press: Press) -> Text {
  changed = applied([plain("A", 10)], evening, press) catch misfit { return misfit.reason }
  changed.takes.map(it => "{it.start.at}-{it.stop.map(elapsed.written) else ""}").join(" ")
}

test after {
  :stop(Elapsed(49))                            => "No take has started by then."
  :stop(Elapsed(50))                            => "Take 1: The stop has to come after the other times."
  :stop(Elapsed(100))                           => "0:05-0:10 0:30-0:40 0:40-"
  :stop(Elapsed(120))                           => "0:05-0:12 0:30-0:40 0:40-"
  :stop(Elapsed(121))                           => "Take 1: It had already stopped, at 0:12."
  :stop(Elapsed(320))                           => "Take 2: The stop has to come after the other times."
  :stop(Elapsed(450))                           => "Take 3: A take can have an end or a stop, but not both."
  :start(from_bar(2, 0))                        => "0:00- 0:05-0:12 0:30-0:40 0:40-"
  :start(from_bar(2, 119))                      => "Take 1: It can't stop after take 2 starts, at 0:11.9."
  :start(from_bar(2, 120))                      => "0:05-0:12 0:12- 0:30-0:40 0:40-"
  :start(from_bar(11, 200))                     => "Take 2: The score has no bar 11."
  :start(Landmark { bar: 2, at: Elapsed(200) }) => "That take has already been added."
}
