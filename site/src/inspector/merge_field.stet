// The field that merges a box into another of its kind.
import widgets/combobox { Combobox }
import widgets/toasts
import ../editing/naming
import ../rules/merging { Merge }
import ../rules/sketch { BoxId, Sketch }
import ../state/attention
import ../state/camera
import ../state/document
import ../words

pub view MergeField(id: BoxId) {
  var query = ""
  live offered = boxes_like(document.current, id, @query)

  <div class="stack" style.--gap="6px">
    <label for="merge-into">"Merge into"</label>
    <Combobox
      id="merge-into"
      placeholder="Find a box that's the same thing"
      mode={:auto_highlight}
      text={@query}
      options={@offered}
      no_options="There's no such box to merge it into."
      on.input={@query = value}
      on.pick={carry_out(Merge { gone: id, kept: value })}
    >
      view row(other) { {document.current.box_name(other)} }
    </Combobox>
  </div>
}

// Enter takes the first, so a whole name comes before any that only contain it.
fn boxes_like(sketch: Sketch, id: BoxId, query: Str) -> List<BoxId> {
  (kind, wanted) = (sketch.boxes.get(id)?.kind, naming.key(query))
  found = sketch.boxes.filter((other, box) => {
    other != id and box.kind == kind and naming.key(box.name).contains(wanted)
  })

  found.keys().sorted_by(other => {
    name = naming.key(sketch.box_name(other))
    (name != wanted, name)
  })
}

fn carry_out(merge: Merge) {
  before = document.newest()
  var after = copy before
  after.merge(merge) catch refusal {
    toasts.show(words.refusal_notice(before, merge, refusal), kind: :warning)
    return
  }

  document.set(after)
  attention.select(:box(merge.kept))
  camera.bring_into_view([merge.kept])
  Window.focus("inspector")
  toasts.show(words.merge_notice(before, merge))
  if words.merge_direct_notice(before, after, merge) is some(notice) { toasts.show(notice) }
}
