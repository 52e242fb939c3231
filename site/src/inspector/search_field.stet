// How a field shows what a search has found. Enter takes the first row only if that's what was
// meant, and otherwise only a row that someone has moved to.
import widgets/combobox { Combobox, Option }
import ../editing/search { Found }

// A field that picks one thing. With `shows_refusal`, if what was meant can't be picked, it's still
// listed first, to say why Enter does nothing.
pub view SearchField<T: Copy + Equal + Owned>(
  text: Str,
  found: Found<T>,
  most_rows: Size? = none,
  shows_refusal: Bool = false,
  no_options: Str,
  label: view(T),
  on.input: Text,
  on.pick: T,
  ...input,
) {
  live refused: List<T> = match found.meant {
    :refused(item, _) if shows_refusal => [item]
    else => []
  }

  <Combobox
    mode={if found.meant is :first_row { :auto_highlight } else { :suggest }}
    text={text}
    options={@refused + copy found.rows.first_items(most_rows else found.rows.size)}
    disabled={@refused}
    no_options={no_options}
    on.input={on.input(value)}
    on.pick={on.pick(value)}
    ...
  >
    view row(item) {
      label(item)
      if found.meant is :refused(meant, obstacle) and meant == item { " ({obstacle.note})" }
    }
  </Combobox>
}

// The rows for a MultiSelect, whose first always starts out active. So unless that's what was
// meant, a row that stands for nothing comes before it.
pub fn options_for<T>(found: Found<T>, prompt: Str, option_for: fn(T) -> Option) -> List<Option> {
  rows = found.rows.map(item => option_for(item))
  label: Text = match found.meant {
    :refused(item, obstacle) => "{option_for(item).label} ({obstacle.note})"
    :nothing if not rows.is_empty() => prompt
    :nothing | :first_row => return rows
  }

  [Option { value: "", label }].list() + rows
}
