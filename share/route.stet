// The way that a passage takes through the printed bars. It may be thousands of bars long, but its
// two ends and its turns are enough to tell it from any other.
import ./performance { HeardBar }
import ./timeline { Place }

// So many bars into a passage, the music doesn't go on to the next bar on the same pass.
pub data Turn { after: Size, to: Place }

pub fn turns(bars: [HeardBar]) -> List<Turn> {
  claim every turn in result { is_turn(bars, turn) }
  claim every i in 1..bars.size {
    goes_straight_on(bars[i - 1].place, bars[i].place)
      or result.has(Turn { after: i, to: bars[i].place })
  }

  var found = List<Turn>()
  for i in 1..bars.size {
    (from, to) = (bars[i - 1].place, bars[i].place)
    if to != Place { bar: from.bar + 1, pass: from.pass } { found.push(Turn { after: i, to }) }
  }

  found
}

spec fn goes_straight_on(from: Place, to: Place) -> Bool {
  to.bar == from.bar + 1 and to.pass == from.pass
}

spec fn is_turn(bars: [HeardBar], turn: Turn) -> Bool {
  0 < turn.after < bars.size
    and bars[turn.after].place == turn.to
    and not goes_straight_on(bars[turn.after - 1].place, turn.to)
}

pub spec fn are_the_same_bars(a: [HeardBar], b: [HeardBar]) -> Bool {
  a.size == b.size and every i in 0..a.size { a[i].place == b[i].place }
}

// This holds even if a passage hears a bar again, in another take.
pub proof fn ends_and_turns_say_all(a: [HeardBar], b: [HeardBar]) {
  require a.first()?.place == b.first()?.place and a.last()?.place == b.last()?.place
  require turns(a) == turns(b)
  claim are_the_same_bars(a, b)

  prove every i in 0..min(a.size, b.size) { a[i].place == b[i].place }

  // After the shorter one's end the other has no turns left, so it would end on a higher bar.
  if 0 < a.size < b.size {
    prove every i in a.size..b.size { b[i].place.bar > b[a.size - 1].place.bar }
  }

  if 0 < b.size < a.size {
    prove every i in b.size..a.size { a[i].place.bar > a[b.size - 1].place.bar }
  }
}
