// The notices that say what an edit did, or why it did less.
import ../editing/gesture { Intent }
import ../editing/subject { Subject }
import ../rules/merging { Merge, Refusal }
import ../rules/sketch { BoxId, Route, ServiceId, Sketch, max_rate }
import ../words

pub fn held_by_pins(sketch: Sketch, ids: [BoxId]) -> Text {
  "A pin kept {words.box_names(sketch, ids)} from moving."
}

pub fn made_direct(sketch: Sketch, routes: [Route]) -> Text {
  names = words.listed(routes.map(route => words.route_text(sketch, route)))
  verb = if routes.size == 1 { "is" } else { "are" }
  "{names} {verb} direct again, since a transaction can't wait for an event or a copy."
}

pub fn merged(before: Sketch, merge: Merge) -> Text {
  "Merged {before.box_name(merge.gone)} into {before.box_name(merge.kept)}."
}

pub fn not_merged(sketch: Sketch, merge: Merge, refusal: Refusal) -> Text {
  (gone, kept) = (sketch.box_name(merge.gone), sketch.box_name(merge.kept))
  reason = match refusal {
    // The page offers only pairs, so this one was offered for an older sketch.
    :not_a_pair => return stale
    :pinned => "{gone} is pinned to {words.service_names(sketch, [sketch.home(merge.gone)])}"
    :rate_too_high(route) =>
      "{words.route_text(sketch, route)} would pass {words.per_minute(max_rate)}"
  }

  "{gone} can't be merged into {kept}, since {reason}."
}

pub const stale = "Another tab had changed the sketch, so that wasn't done."

// Says why a boundary can't be removed, if it can't.
pub fn boundary_kept(sketch: Sketch, id: ServiceId) -> Text? {
  pinned = sketch.pinned_in(id)
  if pinned.is_empty() {
    none
  } else {
    "Unpin {words.box_names(sketch, pinned)} to remove this boundary."
  }
}

// Says why a gesture did less than someone may have expected.
pub fn after_gesture(sketch: Sketch, intent: Intent, enclosed: [BoxId], made: Subject?) -> Text? {
  match (intent, made) {
    (:circle, _) if enclosed.is_empty() => "There was no box inside that loop."
    (:circle, _) => {
      stayed = enclosed.filter(id => made != some(:service(sketch.home(id))))
      if stayed.is_empty() { none } else { held_by_pins(sketch, stayed) }
    }
    (:tie, none) => "An operation needs at least two boxes inside the loop."
    (:wire(_), none) => "A wire joins a module to another module or to a table."
    else => none
  }
}
