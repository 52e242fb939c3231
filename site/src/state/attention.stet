// What's selected.
import ../editing/subject { Subject }
import ./document

var chosen: Subject? = none

// Whether the selection has only just been made, so that its first field should take the focus.
pub var is_fresh = false

pub live selected = if @chosen is some(it) and it.is_in(document.current) { @chosen } else { none }

pub fn select(subject: Subject?, is_fresh: Bool = false) {
  (@chosen, @is_fresh) = (subject, is_fresh)
  document.end_burst()
}

pub fn settle() { @is_fresh = false }

// Undo frees ids to be used again, so a selection mustn't outlive its subject.
task forget_what_has_gone {
  restart on @selected

  if @selected is none { @chosen = none }
}
