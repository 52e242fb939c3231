// The gains and the warnings that a suggested move's row lists.
import ../rules/changes { Changes }
import ../rules/sketch { Sketch, monolith }
import ../words

pub data Effect { text: Text, is_gain: Bool }

pub fn of(sketch: Sketch, change: Changes) -> List<Effect> {
  (mended, freed, unshared) = (change.mended.size, change.freed.size, change.unshared.size)
  gains = [
    (mended, "Makes {mended.with_noun("operation", "operations")} whole"),
    (freed, "Frees {freed.with_noun("service", "services")} from a circle"),
    (unshared, "Leaves {unshared.with_noun("shared table", "shared tables")} with one writer"),
  ]
  var lines =
    gains.filter(((count, _)) => count > 0).map(((_, text)) => Effect { text, is_gain: true })
  for circle in change.new_circles {
    names = words.service_names(sketch, circle.sorted_by(id => (id == monolith, id)))
    lines.push(Effect { text: "Puts {names} in one circle", is_gain: false })
  }

  if not change.more_writers.is_empty() {
    names = words.box_names(sketch, change.more_writers.sorted())
    lines.push(Effect { text: "Adds a writer to {names}", is_gain: false })
  }

  saved = change.traffic_saved
  if saved != 0 {
    text =
      "{words.per_minute(saved.abs())} {if saved > 0 { "less" } else { "more" }} over the network"
    lines.push(Effect { text, is_gain: saved > 0 })
  }

  lines
}
