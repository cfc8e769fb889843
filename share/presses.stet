// A press of "Stop the take" or "Start a take". The server saves each one, and until then the page
// that made it counts it by the same rules.
import ./elapsed { Elapsed }
import ./performance
import ./score { Section }
import ./timing { Landmark, Misfit, Take, Timing }

// The landmark's id becomes the new take's.
pub type Press = stop(at: Elapsed) | start(from: Landmark)

pub fn Press.at(self) -> Elapsed {
  match self {
    :stop(at) => at
    :start(from) => from.at
  }
}

pub fn applied(sections: [Section], times: Timing, press: Press) -> Timing fails Misfit {
  // It sets the current take's stop, or adds a take, at just its own time. Nothing else changes.
  claim if succeeds and press is :stop(at) {
    result.takes.size == times.takes.size and every i, attempt in times.takes {
      result.takes[i]
        == if times.is_current(i, at) { Take { ..attempt, stop: at } } else { attempt }
    }
  }

  claim if succeeds and press is :stop(at) {
    any attempt in result.takes { attempt.stop == at }
  }

  claim if succeeds and press is :start(from) {
    is_permutation(result.takes, times.takes + [Take { id: from.id, start: from }])
  }

  claim if succeeds { result.lead_in == times.lead_in }

  changed = match press {
    :stop(at) => stopped(copy times, at)
    :start(from) => started(copy times, from)
  }

  _ = performance.as_played(sections, changed)
  changed
}

// Leaves out any press that doesn't fit, as when it has been saved already.
pub fn with_unsaved(sections: [Section], take times: Timing, unsaved: [Press]) -> Timing {
  for press in unsaved {
    times = applied(sections, times, press) catch _ { continue }
  }

  times
}

fn stopped(take times: Timing, at: Elapsed) -> Timing {
  index = times.current_take(at) else fail Misfit { reason: "No take has started by then." }
  if times.takes[index].stop is some(stop) and stop < at {
    fail times.misfit(index, "It had already stopped, at {stop}.")
  }

  times.takes[index].stop = at
  times
}

fn started(take times: Timing, from: Landmark) -> Timing {
  if times.takes.any(attempt => attempt.id == from.id) {
    fail Misfit { reason: "That take has already been added." }
  }

  times.takes.push(Take { id: from.id, start: from })
  times.in_order()
}
