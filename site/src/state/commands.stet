// The keyboard's shortcuts. One list feeds the keys, the palette and the help sheet.
import widgets/shortcuts { Command }
import ../drawing/geometry { Point }
import ../editing/gesture
import ../editing/subject { Subject }
import ../rules/links
import ../rules/sketch { BoxKind }
import ./actions
import ./attention
import ./camera
import ./document
import ./pointer { Tool }

const nudge_distance = 20.0

pub type Popup = palette | help | paste | wires

pub type Order =
  | choose(Tool)
  | add(BoxKind)
  | toggle
  | remove
  | nudge(across: Int, down: Int)
  | cancel
  | undo
  | redo
  | zoom_in
  | zoom_out
  | fit
  | tidy
  | open(Popup)

pub const all: List<Command<Order>> = [
  Command { id: :choose(:move), label: "Move boxes", keys: "v" },
  Command { id: :choose(:circle), label: "Circle a service", keys: "c" },
  Command { id: :choose(:wire), label: "Draw a wire", keys: "w" },
  Command { id: :choose(:tie), label: "Tie an operation", keys: "o" },
  Command { id: :add(:module), label: "Add a module", keys: "m" },
  Command { id: :add(:table), label: "Add a table", keys: "t" },
  Command { id: :toggle, label: "Pin the box, or collapse the service", keys: "p" },
  Command { id: :remove, label: "Delete the selection", keys: "delete" },
  Command { id: :cancel, label: "Cancel or deselect", keys: "escape" },
  Command { id: :undo, label: "Undo", keys: "mod+z" },
  Command { id: :redo, label: "Redo", keys: "mod+shift+z" },
  Command { id: :zoom_in, label: "Zoom in", keys: "plus" },
  Command { id: :zoom_out, label: "Zoom out", keys: "-" },
  Command { id: :fit, label: "Show everything", keys: "0" },
  Command { id: :tidy, label: "Tidy the layout", keys: "l" },
  Command { id: :open(:paste), label: "Paste wires", keys: "i" },
  Command { id: :open(:wires), label: "List all wires", keys: "a" },
  Command { id: :open(:palette), label: "Find a command", keys: "mod+k" },
  Command { id: :open(:help), label: "Help", keys: "?" },
]

// Most keyboards need Shift for a plus, and the listener takes that for another shortcut.
const shifted_plus = Command<Order> { id: :zoom_in, label: "Zoom in", keys: "shift+plus" }

// These work only while the focus is on the canvas, since the panel's controls use the same keys.
const canvas_keys: List<Command<Order>> = [
  Command { id: :remove, label: "Delete the selection", keys: "delete" },
  Command { id: :remove, label: "Delete the selection", keys: "backspace" },
  Command { id: :nudge(-1, 0), label: "Nudge left", keys: "left" },
  Command { id: :nudge(1, 0), label: "Nudge right", keys: "right" },
  Command { id: :nudge(0, -1), label: "Nudge up", keys: "up" },
  Command { id: :nudge(0, 1), label: "Nudge down", keys: "down" },
]

pub var popup: Popup? = none

var listener = shortcuts.Listener()

pub fn press(key: KeyEvent) {
  anywhere = all.filter(it => it.id != :remove) + [shifted_plus]
  if @listener.press(key, anywhere) is some(order) { run(order) }
}

pub fn press_on_canvas(key: KeyEvent) {
  if @listener.press(key, canvas_keys) is some(order) { run(order) }
}

pub fn close_popup() { @popup = none }

pub fn run(order: Order) {
  // A key ends a drag, which would otherwise go on over a sketch that has changed.
  was_dragging = pointer.underway is not none
  pointer.abandon()

  match order {
    :choose(tool) => pointer.choose(tool)
    :add(kind) => actions.add_box(kind)
    :toggle => toggle(attention.selected else return)
    :remove => actions.remove(attention.selected else return)
    :nudge(across, down) => nudge(attention.selected else return, across, down)
    :cancel => if not was_dragging { step_out() }
    :undo => actions.undo()
    :redo => actions.redo()
    :zoom_in => camera.zoom(1.25)
    :zoom_out => camera.zoom(0.8)
    :tidy => actions.tidy()
    :fit => camera.fit()
    :open(which) => @popup = which
  }
}

fn step_out() {
  if attention.selected is none { pointer.choose(:move) } else { attention.select(none) }
}

fn toggle(subject: Subject) {
  document.change((edit it) => match subject {
    :box(id) => it.pin(id, not it.is_pinned(id))
    :service(id) => it.collapse(id, not links.is_collapsed(it, id))
    :arrow(_, _) | :operation(_) => {}
  })
}

// A nudge only moves things about, and never changes which service a box is in.
fn nudge(subject: Subject, across: Int, down: Int) {
  offset = Point { x: F64(across), y: F64(down) }.times(nudge_distance)
  ids = match subject {
    :box(id) => [id].list()
    :service(id) => document.current.members(id)
    :arrow(_, _) | :operation(_) => return
  }

  camera.hold()
  document.change_in_burst("nudge of {ids.map(id => "{id}").join(" ")}", (edit it) => {
    for id in ids { gesture.shift(edit it, id, offset) }
  })
}
