// A piece's sections, which the composer writes and everyone else reads.
import calls
import icons { Icon }
import extra/sortable { Sortable }
import widgets/dialog
import ../../share/score { Section }
import ../../src/pieces { ShownPiece }
import ../../src/sections
import ./bar_finder { BarFinder }
import ./layout { Empty }
import ./piece_layout { PieceLayout }
import ./section_dialogs { NewSectionDialog, SectionDialog }
import ./wording

view ScoreScreen(piece_id: Text) at "/pieces/{piece_id}/score" in PieceLayout {
  live piece = await Server.pieces.get(piece_id)
  var is_adding = false
  var editing_id: Text? = none

  <title>"Score · {@piece.title}"</title>
  if not @piece.sections.is_empty() { <BarFinder piece={@piece}/> }
  <div class="stack">
    <header class="row">
      <h2>"Sections"</h2>
      if @piece.may_compose {
        <button class="primary end" on.click={@is_adding = true}>
          <Icon name={icons.plus}/>
          "Add a section"
        </button>
      }
    </header>
    if @piece.sections.is_empty() {
      <Empty title="No sections yet">
        <p>
          "A new section starts wherever the tempo, the beats or the players change, or a repeat begins or ends."
        </p>
      </Empty>
    } else if @piece.may_compose {
      <SortableSections piece={@piece} on.edit={@editing_id = value}/>
    } else {
      <ul class="list">
        for section in @piece.sections {
          <li><SectionSummary piece={@piece} section={section}/></li>
        }
      </ul>
    }
  </div>
  if @is_adding {
    <NewSectionDialog piece={@piece} on.close={@is_adding = false}/>
  }
  if @piece.sections.first_where(section => section.id == @editing_id) is some(section) {
    <SectionDialog key={section.id} piece={@piece} section={section} on.close={@editing_id = none}/>
  }
}

view SortableSections(piece: ShownPiece, on.edit: Text) {
  // A row stays where it's dropped while that's being saved.
  live order = Server.sections.move.pending.map(call => (call.args.id, call.args.before))

  <Sortable
    items={with_moves(piece.sections, @order)}
    id={section => section.id}
    name={section => section.name}
    label="Sections"
    on.move={Server.sections.move(piece.id, value.id, value.before)}
  >
    view row(section) {
      <SectionSummary piece={piece} section={section}/>
      <SectionButtons piece_id={piece.id} section={section} on.edit={on.edit(section.id)}/>
    }
  </Sortable>
}

fn with_moves(saved: [Section], moves: [(Text, Text?)]) -> List<Section> {
  var order: List<Section> = saved
  for (id, before) in moves {
    moved = order.remove(score.position_of(order, id) else continue)
    order.insert(order.find_where(section => section.id == before) else order.size, moved)
  }

  order
}

view SectionButtons(piece_id: Text, section: Section, on.edit) {
  live decision = calls.deciding_on(section)

  action remove() {
    skip if running

    numbers = if section.is_pickup { "keep their numbers" } else { "be renumbered" }
    detail = "The bars after it will {numbers}. Past rehearsals keep the score as it was."
    if await dialog.confirm(
      "Remove {section.name}?",
      detail: detail,
      accept: "Remove",
      is_destructive: true,
    ) {
      await Server.sections.remove(piece_id, @decision.seen)
    }
  }

  <button class="ghost icon" aria-label="Edit {section.name}" data-tip="Edit" on.click={on.edit()}>
    <Icon name={icons.pencil}/>
  </button>
  <button
    class="ghost icon"
    aria-label="Remove {section.name}"
    data-tip="Remove"
    on.click={remove()}
  >
    <Icon name={icons.trash_2}/>
  </button>
}

view SectionSummary(piece: ShownPiece, section: Section) {
  position = score.position_of(piece.sections, section.id) else return
  first = score.first_bar(piece.sections, position)
  playing = piece.parts.filter(part => section.parts.has(part.id)).map(part => part.name)

  <div class="summary">
    <div>
      <h3>{section.name}</h3>
      <p class="muted bars">{wording.bar_range(first, first + section.bars - 1)}</p>
      if section.is_pickup { <span class="badge">"Pickup"</span> }
    </div>
    <div>
      <p class="pulse">
        "{section.beats.with_noun("beat", "beats")} a bar, {section.tempo} a minute"
      </p>
      <p class="muted route">{route(piece.sections, position)}</p>
    </div>
    if playing.is_empty() {
      <p class="warning playing">"Nobody plays"</p>
    } else {
      <p class="playing">{playing.join(", ")}</p>
    }
  </div>
}

// Says how a section repeats, and where the music goes next.
fn route(all: [Section], position: Size) -> Text {
  section = all[position]
  var steps: List<Text> = [
    match section.repeats {
      0 => "Played once"
      1 => "Played twice"
      else => "Played {section.repeats + 1} times"
    },
  ]

  if section.ending_bars > 0 { steps.push("with a {section.ending_bars}-bar first ending") }
  if score.reprise(all, position) is some((first, last)) {
    (from, through) = (all[first].name, all[last].name)
    steps.push(if first == last { "then {from} again" } else { "then {from} to {through} again" })
  }

  steps.join(", ")
}
