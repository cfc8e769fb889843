import editing { Draft }
import ../../src/pieces { Part }

// A part that's removed from the ensemble has no box or chip left to take off, and the server would
// refuse it. So this takes it out of the ids that a form has `chosen`. It draws nothing.
pub view DropRemovedParts(parts: List<Part>, edit chosen: Draft<List<Text>>) {
  live ids = @chosen.value() else []
  live still_there = @ids.filter(id => parts.any(part => part.id == id))

  task drop_them {
    run while @still_there != @ids

    @chosen.set(@still_there)
  }
}
