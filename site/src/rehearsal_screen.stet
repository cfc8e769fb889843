// One rehearsal.
import ../../share/performance
import ../../src/pieces
import ../../src/rehearsals
import ./performance_map { PerformanceMap }
import ./piece_layout { PieceLayout }
import ./rehearsal_header { RehearsalHeader }

view RehearsalScreen(
  piece_id: Text,
  id: Text,
) at "/pieces/{piece_id}/rehearsals/{id}" in PieceLayout {
  live piece = await Server.pieces.get(piece_id)
  live rehearsal = await Server.rehearsals.get(piece_id, id)
  live music = performance.as_saved(@rehearsal.sections, @rehearsal.timing)

  <title>"{@rehearsal.details.title} · {@piece.title}"</title>
  <RehearsalHeader piece={@piece} rehearsal={@rehearsal} music={@music}/>
  <PerformanceMap music={@music} parts={@piece.parts} on.pick={}/>
}
