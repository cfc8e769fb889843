// What a teacher says, and which time it's about.
import calls
import ./elapsed { Elapsed }
import ./marks
import ./performance { Performance }
import ./timing { Timing }

pub type Words = Text
  where not it.is_blank() and it.char_count() <= 2_000, "Write a comment of up to 2,000 characters."

// A remark as someone sees it. It's about the moment `at`, or about the passage from then until
// just before `until`. `named` has the ids of the parts that get it even if they rest.
pub data Remark {
  at: Elapsed,
  until: Elapsed? = none,
  words: Words,
  named: List<Text> = [],
  after_stop: AfterStop? = none,
}

// A remark that has been put away, on the server or in a browser. The takes may have moved it
// since, so it has to be `placed` to find its bars and its players.
pub type StoredRemark = distinct Remark

pub fn StoredRemark.placed(self, music: Performance) -> Remark {
  claim if @value.after_stop is some(moment) {
    result == Remark { ..@value, at: moment.time(music.timing) }
  } else {
    result == @value
  }

  // It's never left in a take before the one that it was begun in.
  claim every attempt in music.timing.takes {
    if @value.after_stop is some(moment) and attempt.start.at.tenths <= moment.begun.tenths {
      attempt.start.at.tenths <= result.at.tenths
    }
  }

  Remark { ..@value, at: @value.after_stop?.time(music.timing) else @value.at }
}

pub fn check_passage(remark: Remark) {
  if remark.until is some(until) and until <= remark.at {
    fail calls.invalid("A passage has to end after it starts.", field: "until")
  }
}

// The time of a comment that's begun at `now`. A teacher stops the players in order to say
// something, so one that's begun after a stop is about what came just before it.
pub fn comment_time(times: Timing, now: Elapsed) -> Elapsed {
  claim every i, attempt in times.takes {
    if marks.is_current(times, i, now) {
      result.tenths == min(now.tenths, attempt.stop.map(stop => stop.tenths - 1) else now.tenths)
    }
  }

  claim if every attempt in times.takes { now.tenths < attempt.start.at.tenths } { result == now }

  index = marks.current(times, now) else return now
  if times.takes[index].stop is some(stop) and stop <= now { Elapsed(stop.tenths - 1) } else { now }
}

// A comment that was given a stop's time, `first`, keeps the moment when it was begun. By then the
// next take may have started, though its teacher's screen didn't have that yet.
pub data AfterStop { first: Elapsed, begun: Elapsed }

pub fn AfterStop.time(self, times: Timing) -> Elapsed {
  claim result
    == if any attempt in times.takes { @first.tenths < attempt.start.at.tenths <= @begun.tenths } {
      comment_time(times, @begun)
    } else {
      @first
    }

  has_later_take = times.takes.any(attempt => @first < attempt.start.at <= @begun)
  if has_later_take { comment_time(times, @begun) } else { @first }
}
