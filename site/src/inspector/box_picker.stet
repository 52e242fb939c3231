// A field for choosing several boxes by name.
import widgets/combobox { MultiSelect, Option }
import ../editing/search
import ../rules/sketch { BoxId }
import ../state/document
import ./search_field

pub view BoxPicker(chosen: [BoxId], on.choose: List<BoxId>) {
  var query = ""
  live found = search.boxes_to_add(document.current, chosen, @query)

  fn choose(options: [Option]) {
    ids = options.filter_map(option => option.value.to_int())
    if ids != chosen { on.choose(ids) }
  }

  <div class="stack" style.--gap="6px">
    <label for="boxes">"Boxes"</label>
    <MultiSelect
      id="boxes"
      placeholder="Add a box"
      chosen={chosen.map(id => option_for(id))}
      options={search_field.options_for(
        @found,
        "Type a name, or choose a box",
        id => option_for(id),
      )}
      on.search={@query = value}
      on.change={choose(value)}
    />
  </div>
}

// A table says that it's one only if a module has the very same name.
fn option_for(id: BoxId) -> Option {
  name = document.current.box_name(id)
  is_unclear = document.current.boxes.get(id)?.kind == :table
    and document.current.boxes.count((_, box) => box.name == name) > 1
  Option { value: "{id}", label: if is_unclear { "{name} (table)" } else { name } }
}
