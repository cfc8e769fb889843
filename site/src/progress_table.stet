// How far each player has got with a rehearsal's comments.
import fields
import extra/data_table
import ../../src/comments { ShownComment }
import ../../src/pieces { Part }

pub data Progress { id: Text, part: Text, player: Text, done: Int, left: Int }

pub Progress is fields.Fields

pub view ProgressTable(parts: List<Part>, comments: List<ShownComment>) {
  live rows = parts.map(part => progress_of(part, comments))
  live columns = [
    data_table.column("part", "Part", width: 150, cell_class: "wrap"),
    data_table.column("done", "Ticked", width: 90),
    data_table.column("left", "To do", width: 90),
  ]
  live table = data_table.table(@rows, row => row.id, @columns, is_paged: false)

  <data_table.Table
    table={@table}
    label="Each player's progress"
    cards={false}
    class="progress"
    style.max-height="24rem"
  >
    view cell(row, field) {
      {@table.cell_text(row, field)}
      if field == "part" { <small class="muted">" {row.player}"</small> }
    }
  </data_table.Table>
}

fn progress_of(part: Part, comments: [ShownComment]) -> Progress {
  theirs = comments.flat_map(comment => comment.readers.filter(reader => reader.part_id == part.id))
  done = theirs.count(reader => reader.is_done)
  Progress {
    id: part.id,
    part: part.name,
    player: part.player else "no player yet",
    done,
    left: theirs.size - done,
  }
}
