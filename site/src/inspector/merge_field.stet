// The field that merges a box into another of its kind.
import widgets/combobox { Combobox }
import ../editing/search
import ../rules/merging { Merge }
import ../rules/sketch { BoxId }
import ../state/actions
import ../state/document
import ./fields { mode_for }

pub view MergeField(id: BoxId) {
  var query = ""
  live found = search.boxes_to_merge_into(document.current, id, @query)

  <div class="stack" style.--gap="6px">
    <label for="merge-into">"Merge into"</label>
    <Combobox
      id="merge-into"
      placeholder="Find a box that's the same thing"
      mode={mode_for(@found)}
      text={@query}
      options={@found.rows}
      no_options="There's no such box to merge it into."
      on.input={@query = value}
      on.pick={actions.merge_boxes(Merge { gone: id, kept: value })}
    >
      view row(other) { {document.current.box_name(other)} }
    </Combobox>
  </div>
}
