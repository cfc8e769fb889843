// The forms that add a section and edit one.
import editing { Draft }
import widgets/dialog
import ../../share/score { Section }
import ../../src/pieces { ShownPiece }
import ../../src/sections
import ./layout { Field, FormButtons }
import ./removed_parts { DropRemovedParts }

pub view NewSectionDialog(piece: ShownPiece, on.close) {
  var draft = Draft<Section>.blank().preset((edit new) => new.set(next_section(piece)))

  <dialog.Dialog class="roomy" aria-label="Add a section" on.close={on.close()}>
    <h2>"Add a section"</h2>
    <form
      edits={edit @draft}
      key={piece.id}
      on.submit={
        _ = await Server.sections.add(piece.id, form)
        await on.close()
      }
    >
      <SectionFields piece={piece} earlier={piece.sections} draft={edit @draft}/>
      <FormButtons submit="Add" on.cancel={on.close()}/>
    </form>
  </dialog.Dialog>
}

// Music mostly goes on as it was, so a new section starts like the last, with the next letter.
fn next_section(piece: ShownPiece) -> Section {
  name = "{Char('A' + u8(piece.sections.size % 26))}"
  last = piece.sections.last()
    else return Section { name, bars: 8, parts: piece.parts.map(part => part.id) }

  Section { name, bars: 8, beats: last.beats, tempo: last.tempo, parts: last.parts }
}

pub view SectionDialog(piece: ShownPiece, section: Section, on.close) {
  var draft = Draft.of(section)
  live position = score.position_of(piece.sections, section.id) else 0

  <dialog.Dialog class="roomy" aria-label="Edit this section" on.close={on.close()}>
    <h2>"Edit {section.name}"</h2>
    <form
      edits={edit @draft}
      key={section.id}
      on.submit={
        await Server.sections.update(piece.id, section.id, form)
        await on.close()
      }
    >
      <SectionFields piece={piece} earlier={copy piece.sections[..@position]} draft={edit @draft}/>
      <FormButtons submit="Save" on.cancel={on.close()}/>
    </form>
  </dialog.Dialog>
}

view SectionFields(piece: ShownPiece, earlier: List<Section>, edit draft: Draft<Section>) {
  <DropRemovedParts parts={piece.parts} chosen={edit @draft.parts}/>
  <Field label="Name" value={edit @draft.name} required autofocus autocomplete="off"/>
  <div class="fields">
    <Field label="Bars" inputmode="numeric" value={edit @draft.bars} required/>
    <Field label="Beats per bar" inputmode="numeric" value={edit @draft.beats} required/>
    <Field label="Beats a minute" inputmode="numeric" value={edit @draft.tempo} required/>
  </div>
  <label>
    <input type="checkbox" checked={edit @draft.is_pickup}/>
    "This is the pickup, which is bar 0"
  </label>
  <fieldset>
    <legend>"Who plays"</legend>
    if piece.parts.is_empty() {
      <p class="muted">"Add the parts under Ensemble, and then tick them here."</p>
    }
    <div class="row" style.column-gap="1.25rem">
      for part in piece.parts {
        <label>
          <input type="checkbox" value={part.id} checked={edit @draft.parts}/>
          {part.name}
        </label>
      }
    </div>
  </fieldset>
  <div class="fields">
    <label>
      "Played"
      <select value={edit @draft.repeats}>
        <option value="0">"Once"</option>
        <option value="1">"Twice"</option>
        for repeats in 2..=15 { <option value={repeats}>"{repeats + 1} times"</option> }
      </select>
    </label>
    <Field
      label="Bars of first ending"
      inputmode="numeric"
      value={edit @draft.ending_bars}
      required
    />
  </div>
  if not earlier.is_empty() or @draft.back_to.value() is not none {
    <RepriseFields earlier={earlier} draft={edit @draft}/>
  }
  <p class="muted">
    "A first ending is the section's last bars, which are left out the last time through. Going back, as at a D.C. or a D.S., skips repeats."
  </p>
}

view RepriseFields(earlier: List<Section>, edit draft: Draft<Section>) {
  <div class="fields">
    <label>
      "Then"
      <select value={edit @draft.back_to}>
        <option value="">"Go on"</option>
        for section in earlier {
          <option value={section.id}>"Go back to {section.name}"</option>
        }
        <LostSection earlier={earlier} chosen={@draft.back_to.value()}/>
      </select>
    </label>
    if @draft.back_to.value() is not none {
      <label>
        "And play to the end of"
        <select value={edit @draft.back_through}>
          <option value="">"This section"</option>
          for section in earlier { <option value={section.id}>{section.name}</option> }
          <LostSection earlier={earlier} chosen={@draft.back_through.value()}/>
        </select>
      </label>
    }
  </div>
}

// Dropping a D.C. would change the music, so a choice that has gone is shown until it's replaced.
view LostSection(earlier: List<Section>, chosen: Text?) {
  if chosen is some(id) and score.position_of(earlier, id) is none {
    <option value={id}>"A section that's been moved or removed"</option>
  }
}
