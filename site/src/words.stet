// How figures and names are written on the page.

pub fn per_minute(rate: Int) -> Text { "{rate.with_commas()}/min" }

// Cuts a name down to what fits in a shape, since SVG doesn't.
pub fn shortened(name: Str, most: Int) -> Text {
  if name.char_count() <= most { return name }
  var short = ""
  for character in name.chars {
    if short.char_count() < most - 1 { short.push_char(character) }
  }

  "{short}…"
}

expect shortened("Résumés", 7) == "Résumés" and shortened("Résumés", 5) == "Résu…"
