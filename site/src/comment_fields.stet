// What the forms for a new comment and for an edit have in common.
import editing { Draft }
import page
import text_search
import widgets/combobox
import ../../share/delivery
import ../../share/remarks { Remark }
import ../../src/pieces { Part }
import ./layout { Field }
import ./removed_parts { DropRemovedParts }
import ./setting { Setting }
import ./wording

pub type Typed = time | end

// Typing in either field fixes a comment that was following the takes. Other attributes go to "At".
pub view TimeFields(edit draft: Draft<Remark>, on.fix: Typed, ...input) {
  fn fix(typed: Typed) {
    @draft.after_stop.set(none)
    on.fix(typed)
  }

  <div class="times">
    <Field label="At" autocomplete="off" value={edit @draft.at} required on.input={fix(:time)} .../>
    <Field
      label="Until"
      placeholder="Optional"
      autocomplete="off"
      value={edit @draft.until}
      on.input={fix(:end)}
    />
  </div>
}

pub view Naming(parts: List<Part>, edit draft: Draft<Remark>) {
  var id = page.uuid()
  var search = ""
  live named = @draft.named.value() else []
  live options = parts.map(part => combobox.Option {
    value: part.id,
    label: if part.player is some(player) { "{part.name} ({player})" } else { part.name },
  })

  <DropRemovedParts parts={parts} chosen={edit @draft.named}/>
  <div class="naming">
    <label for="naming-{@id}">"Name players, even if they rest"</label>
    <combobox.MultiSelect
      id="naming-{@id}"
      chosen={@options.filter(option => @named.has(option.value))}
      options={@options.filter(option => text_search.contains(option.label, @search))}
      on.search={@search = value}
      on.change={@draft.named.set(value.map(option => option.value))}
    />
  </div>
}

// Says where a comment will land and who will get it, before it's saved.
pub view Preview(setting: Setting, draft: Draft<Remark>) {
  <output class="preview">
    if draft.at.value() is some(at) {
      remark = Remark {
        at,
        until: draft.until.value(),
        words: "…",
        named: draft.named.value() else [],
      }
      location = wording.locate(setting.music, at, remark.until)
      reached = setting.piece.parts.filter(part => delivery.reaches(setting.music, remark, part.id))
      <strong>{location.heading()}</strong>
      <span>{location.subheading()}</span>
      if reached.is_empty() {
        <span class="warning">"Nobody will get this unless you name them."</span>
      } else {
        <span>"Goes to {reached.map(part => part.name).join(", ")}"</span>
      }
    } else {
      <span>"Type a time in minutes and seconds, to see its bar and who plays there."</span>
    }
  </output>
}
