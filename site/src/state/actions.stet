// Changes that can be asked for from more than one place, or that share a notice.
import widgets/toasts
import ../drawing/layout
import ../drawing/placing
import ../editing/naming
import ../editing/subject { Subject }
import ../rules/merging { Merge }
import ../rules/moves { Move }
import ../rules/sketch { BoxKind, Sketch }
import ../rules/ties
import ../sentences/notices
import ./attention
import ./camera
import ./document
import ./glide

// Adds a box near the middle of the view, and asks for its name.
pub fn add_box(kind: BoxKind) {
  name = naming.unused("New {kind.name}", naming.box_names(document.current, kind))
  spot = placing.spot_near(document.current, camera.frame.center)
  id = document.change((edit it) => it.add_box(name, kind, spot))
  attention.select(:box(id), is_fresh: true)
  camera.bring_into_view([id])
}

pub fn remove(subject: Subject) {
  document.change((edit it) => subject.remove_from(edit it))
  if subject is :service(id) and notices.boundary_kept(document.current, id) is some(notice) {
    toasts.show(notice)
  }
}

// Makes a change that may tie boxes together, and tells of any wire that it makes direct.
pub fn change_ties<R: Owned>(make_change: fn(edit Sketch) -> R) -> R {
  before = document.newest()
  answer = document.change(make_change)
  tell_of_direct_wires(before, document.current)
  answer
}

pub fn merge_boxes(merge: Merge) {
  before = document.newest()
  var after = copy before
  after.merge(merge) catch refusal {
    toasts.show(notices.not_merged(before, merge, refusal), kind: :warning)
    return
  }

  document.set(after)
  attention.select(:box(merge.kept))
  camera.bring_into_view([merge.kept])
  Window.focus("inspector")
  toasts.show(notices.merged(before, merge))
  tell_of_direct_wires(before, after, merge: merge)
}

fn tell_of_direct_wires(before: Sketch, now: Sketch, merge: Merge? = none) {
  routes = ties.made_direct(before, now, merge)
  if not routes.is_empty() { toasts.show(notices.made_direct(now, routes)) }
}

pub fn make_move(move: Move) {
  glide.begin()
  document.set(placing.carried_out(document.current, move))
  camera.bring_into_view(move.boxes)
}

pub fn tidy() {
  glide.begin()
  document.change((edit it) => layout.tidy(edit it))
  camera.fit()
}

pub fn undo() {
  glide.begin()
  document.step_back()
}

pub fn redo() {
  glide.begin()
  document.step_forward()
}
