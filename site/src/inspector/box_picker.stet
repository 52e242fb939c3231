// A field for choosing several boxes by name.
import widgets/combobox { MultiSelect, Option }
import ../editing/search { Found }
import ../rules/sketch { BoxId }
import ../state/document

pub view BoxPicker(chosen: [BoxId], on.choose: List<BoxId>) {
  var query = ""
  live found = search.boxes_to_add(document.current, chosen, @query)

  fn choose(options: [Option]) {
    ids = options.filter_map(option => option.value.to_int())
    if ids != chosen { on.choose(ids) }
  }

  <div class="stack" style.--gap="6px">
    <label for="boxes">"Boxes"</label>
    <MultiSelect
      id="boxes"
      placeholder="Add a box"
      chosen={chosen.map(id => option_for(id))}
      options={idle_rows(@found) + @found.rows.map(id => option_for(id))}
      on.search={@query = value}
      on.change={choose(value)}
    />
  </div>
}

// A MultiSelect's first row always starts out active. So unless the first box is what was meant, a
// row that stands for no box comes before it, and Enter on that changes nothing.
fn idle_rows(found: Found<BoxId>) -> List<Option> {
  if found.rival is some(id) {
    return [Option { value: "", label: "{option_for(id).label} (there already)" }]
  }

  if found.is_first_meant or found.rows.is_empty() { return [] }
  [Option { value: "", label: "Type a name, or choose a box" }]
}

// A table says that it's one only if a module has the very same name.
fn option_for(id: BoxId) -> Option {
  name = document.current.box_name(id)
  is_unclear = document.current.boxes.get(id)?.kind == :table
    and document.current.boxes.count((_, box) => box.name == name) > 1
  Option { value: "{id}", label: if is_unclear { "{name} (table)" } else { name } }
}
