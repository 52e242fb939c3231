// The field that merges a box into another of its kind.
import ../editing/search
import ../rules/merging { Merge }
import ../rules/sketch { BoxId }
import ../state/actions
import ../state/document
import ./search_field { SearchField }

pub view MergeField(id: BoxId) {
  var query = ""
  live found = search.boxes_to_merge_into(document.current, id, @query)

  <div class="stack" style.--gap="6px">
    <label for="merge-into">"Merge into"</label>
    <SearchField
      id="merge-into"
      placeholder="Find a box that's the same thing"
      text={@query}
      found={@found}
      no_options="There's no such box to merge it into."
      on.input={@query = value}
      on.pick={actions.merge_boxes(Merge { gone: id, kept: value })}
    >
      view label(other) { {document.current.box_name(other)} }
    </SearchField>
  </div>
}
