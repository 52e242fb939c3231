// The sketch that's being worked on, which is saved in the browser at every change.
import storage
import extra/undo
import widgets/toasts
import ../example
import ../exchange/damage
import ../rules/sketch { Sketch }
import ../sentences/notices

const key = "sketch"

var history = undo.History<Sketch>.new(max_steps: 200)

// What the latest step was a burst of, such as typing in one field, if it can still be added to.
var burst: Text? = none

// Undo would erase another tab's work, so a change from there ends the history.
live slot = storage.slot(
  key,
  example.shop(),
  from_text: damage.read_kept,
  on.outside_change: forget_history(),
)

pub live current = @slot.value
pub live is_unreadable = @slot.is_unreadable
pub live can_undo = @history.can_undo()
pub live can_redo = @history.can_redo()

// The sketch, with whatever another tab has saved that this one hadn't yet heard of.
pub fn newest() -> Sketch {
  @slot.read_again()
  @current
}

// The saved text that can't be read. The slot sets it aside when any tab next saves.
pub fn unreadable_text() -> Text? {
  @slot.read_again()
  Storage.get(:local, if @is_unreadable { key } else { "{key}.unread" })
}

// Makes a change to the newest sketch, as one step for Undo.
pub fn change<R: Owned>(make_change: fn(edit Sketch) -> R) -> R {
  var changed = newest()
  answer = make_change(edit changed)
  set(changed)
  answer
}

pub fn set(sketch: Sketch) {
  if sketch == @current { return }
  @history.record(@current)
  save(sketch)
}

// Makes a change that shares a step with those just before it that had the same label.
pub fn change_in_burst(label: Str, make_change: fn(edit Sketch)) {
  var changed = newest()
  make_change(edit changed)
  if changed == @current { return }
  if @burst == label { save(changed) } else { set(changed) }
  @burst = label
}

pub fn end_burst() { @burst = none }

// The new sketch was made from the one that's shown, so it may only take that one's place.
fn save(sketch: Sketch) {
  shown = copy @current
  is_replaced = @slot.change((edit saved) => {
    if saved != shown { return false }
    saved = copy sketch
    true
  })

  end_burst()
  if not is_replaced {
    forget_history()
    toasts.show(notices.stale, kind: :warning)
  }
}

fn forget_history() {
  @history.clear()
  end_burst()
}

pub fn step_back() {
  var sketch = copy @current
  if @history.undo(edit sketch) { save(sketch) }
}

pub fn step_forward() {
  var sketch = copy @current
  if @history.redo(edit sketch) { save(sketch) }
}
