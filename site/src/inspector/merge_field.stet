// The field that merges a box into another of its kind.
import widgets/combobox { Combobox }
import widgets/toasts
import ../editing/search
import ../rules/merging { Merge }
import ../rules/sketch { BoxId }
import ../sentences/notices
import ../state/attention
import ../state/camera
import ../state/document
import ./fields { mode_for }

pub view MergeField(id: BoxId) {
  var query = ""
  live found = search.boxes_to_merge_into(document.current, id, @query)

  <div class="stack" style.--gap="6px">
    <label for="merge-into">"Merge into"</label>
    <Combobox
      id="merge-into"
      placeholder="Find a box that's the same thing"
      mode={mode_for(@found)}
      text={@query}
      options={@found.rows}
      no_options="There's no such box to merge it into."
      on.input={@query = value}
      on.pick={carry_out(Merge { gone: id, kept: value })}
    >
      view row(other) { {document.current.box_name(other)} }
    </Combobox>
  </div>
}

fn carry_out(merge: Merge) {
  before = document.newest()
  var after = copy before
  after.merge(merge) catch refusal {
    toasts.show(notices.not_merged(before, merge, refusal), kind: :warning)
    return
  }

  document.set(after)
  attention.select(:box(merge.kept))
  camera.bring_into_view([merge.kept])
  Window.focus("inspector")
  toasts.show(notices.merged(before, merge))
  if notices.merge_direct_notice(before, after, merge) is some(notice) { toasts.show(notice) }
}
