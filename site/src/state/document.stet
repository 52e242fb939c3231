// The sketch that's being worked on, which is saved in the browser at every change.
import storage
import extra/undo
import ../example
import ../rules/sketch { Sketch }

var history = undo.History<Sketch>.new(max_steps: 200)

// Undo would erase another tab's work, so a change from there ends the history.
live slot = storage.slot("sketch", example.shop(), on.outside_change: @history.clear())

pub live current = @slot.value
pub live can_undo = @history.can_undo()
pub live can_redo = @history.can_redo()

// Makes a change as one step for Undo.
pub fn change<R: Owned>(make_change: fn(edit Sketch) -> R) -> R {
  var changed = copy @current
  answer = make_change(edit changed)
  set(changed)
  answer
}

pub fn set(sketch: Sketch) {
  if sketch == @current { return }
  @history.record(@current)
  @slot.set(sketch)
}

pub fn step_back() {
  var sketch = copy @current
  if @history.undo(edit sketch) { @slot.set(sketch) }
}

pub fn step_forward() {
  var sketch = copy @current
  if @history.redo(edit sketch) { @slot.set(sketch) }
}
