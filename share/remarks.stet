// What a teacher says, and which time it's about.
import calls
import ./elapsed { Elapsed }
import ./performance { Performance }
import ./timing { Timing }

pub type Words = Text
  where not it.is_blank() and it.char_count() <= 2_000, "Write a comment of up to 2,000 characters."

// A remark as someone sees it. It's about the moment `at`, or about the passage from then until
// just before `until`. `named` has the ids of the parts that get it even if they rest.
pub data Remark {
  at: Elapsed,
  until: Elapsed? = none,
  words: Words,
  named: List<Text> = [],
  after_stop: AfterStop? = none,
}

pub fn check_passage(remark: Remark) {
  if remark.until is some(until) and until <= remark.at {
    fail calls.invalid("A passage has to end after it starts.", field: "until")
  }
}

// ## Following the takes

// The time of a comment that's begun at `now`. A teacher stops the players in order to say
// something, so one that's begun after a stop is about what came just before it.
pub fn comment_time(times: Timing, now: Elapsed) -> Elapsed {
  claim every i, attempt in times.takes {
    if times.is_current(i, now) {
      result.tenths == min(now.tenths, attempt.stop.map(stop => stop.tenths - 1) else now.tenths)
    }
  }

  claim if every attempt in times.takes { now.tenths < attempt.start.at.tenths } { result == now }

  index = times.current_take(now) else return now
  if times.takes[index].stop is some(stop) and stop <= now { Elapsed(stop.tenths - 1) } else { now }
}

// A comment that was given a stop's time, `first`, keeps the moment when it was begun. By then the
// next take may have started, though its teacher's screen didn't have that yet.
pub data AfterStop { first: Elapsed, begun: Elapsed }

pub fn AfterStop.time(self, times: Timing) -> Elapsed {
  claim result
    == if any attempt in times.takes { @first.tenths < attempt.start.at.tenths <= @begun.tenths } {
      comment_time(times, @begun)
    } else {
      @first
    }

  has_later_take = times.takes.any(attempt => @first < attempt.start.at <= @begun)
  if has_later_take { comment_time(times, @begun) } else { @first }
}

// A remark that has been put away, on the server or in a browser. The takes may have moved it
// since, so it has to be `placed` to find its bars and its players.
pub type StoredRemark = distinct Remark

pub fn StoredRemark.placed(self, music: Performance) -> Remark {
  claim if @value.after_stop is some(moment) {
    result == Remark { ..@value, at: moment.time(music.timing) }
  } else {
    result == @value
  }

  // It's never left in a take before the one that it was begun in.
  claim every attempt in music.timing.takes {
    if @value.after_stop is some(moment) and attempt.start.at.tenths <= moment.begun.tenths {
      attempt.start.at.tenths <= result.at.tenths
    }
  }

  Remark { ..@value, at: @value.after_stop?.time(music.timing) else @value.at }
}

// ## Edits
// A remark stops following the takes once its teacher types a time or an end. The form drops
// `after_stop` as they type, since only it can tell if the time is the same or the end is erased.

// The remark as a screen has it, if that shows it at `time`. The screen may have other takes than
// the server, and a move by those isn't anyone's edit.
pub fn Remark.shown_at(self, time: Elapsed?) -> Remark {
  if @after_stop is not none and time is some(at) { Remark { ..self, at } } else { self }
}

// What to save when a teacher sends `now`, as an edit of `was` or else as a new remark. No edit
// sets one following the takes. Nor does a passage follow them, or its start could pass its end.
pub fn fixed_if_timed(was: Remark?, now: Remark) -> Remark {
  claim result == now or result == Remark { ..now, after_stop: none }
  claim if result.after_stop is not none {
    result.until is none
      and (if was is some(seen) {
        seen.at == result.at and seen.after_stop == result.after_stop
      })
  }

  is_retimed = was is some(seen) and (now.at != seen.at or now.after_stop != seen.after_stop)
  if is_retimed or now.until is not none { Remark { ..now, after_stop: none } } else { now }
}

// Whether an edit gives those who have ticked it something new to read. New names don't.
pub fn is_news(was: Remark, now: Remark) -> Bool {
  now.words != was.words or now.until != was.until or (now.after_stop is none and now.at != was.at)
}
