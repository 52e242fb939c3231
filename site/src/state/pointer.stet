// The chosen tool, and the gesture that's under way on the canvas.
import extra/gestures { Pointers, Taps }
import widgets/toasts
import ../drawing/geometry { Point }
import ../editing/gesture { Gesture, Intent }
import ../editing/subject { Subject }
import ../rules/links
import ../rules/sketch { Sketch }
import ../sentences/notices
import ./actions
import ./attention
import ./camera
import ./document

pub table Tool | label: Str | hint: Str {
  move         | "Move"     | "Drag a box into another service, or choose Circle to draw a new one."
  circle       | "Circle"   | "Draw a loop round the boxes that should become a service."
  wire         | "Wire"     | "Drag from a module to what it calls or writes, or from a table to its reader."
  tie          | "Tie"      | "Draw a loop round the boxes of an operation that must succeed together."
}

// A press that hasn't yet become a drag.
data Press { subject: Subject?, point: Point }

pub var tool = Tool.move
pub var underway: Gesture? = none

var pointers = Pointers.new()
var taps = Taps.new()
var aimed_at: Subject? = none
var pressed: Press? = none

// The sketch as it would be if the gesture ended now.
pub live preview = if @underway is some(it) {
  previewed(it, document.current)
} else {
  document.current
}

fn previewed(gesture: Gesture, take sketch: Sketch) -> Sketch {
  _ = gesture.apply(edit sketch)
  sketch
}

pub fn choose(tool: Tool) {
  abandon()
  @tool = tool
}

// A shape calls this when it's pressed, just before the press bubbles up to the canvas.
pub fn aim(subject: Subject) { @aimed_at = subject }

pub fn press(event: PointerEvent) {
  subject = @aimed_at.take()
  if event.button > 1 { return }
  @pointers.press(event)
  @underway = none

  // A second finger and the middle button only move the view.
  is_main = @pointers.count() == 1 and event.button == 0
  @pressed = if is_main { Press { subject, point: camera.point_under(event) } } else { none }
}

pub fn drag(event: PointerEvent) {
  motion = @pointers.move(event) else return
  if @pressed.take() is some(start) and intent_for(start.subject) is some(intent) {
    camera.hold()
    @underway = Gesture { intent, trail: [start.point] }
  }

  point = camera.point_under(event)
  if edit @underway is some(gesture) {
    gesture.trail.push(point)
  } else {
    camera.follow(motion, event)
  }
}

fn intent_for(subject: Subject?) -> Intent? {
  match (@tool, subject) {
    (:circle, _) => :circle
    (:tie, _) => :tie
    (:wire, some(:box(id))) => :wire(id)
    (:move, some(:box(id))) => :carry_box(id)
    (:move, some(:service(id))) => :carry_service(id)
    else => none
  }
}

pub fn lift(event: PointerEvent) {
  is_tap = @pointers.lift(event)
  if @pressed.take() is some(start) and is_tap { tap(start.subject, @taps.is_double(event)) }
  if @underway.take() is some(gesture) { finish(gesture) }
}

fn tap(subject: Subject?, is_double: Bool) {
  attention.select(subject)
  if is_double and subject is some(:service(id)) {
    document.change((edit it) => it.collapse(id, not links.is_collapsed(it, id)))
  }
}

// Drops the gesture, and leaves the sketch as it was.
pub fn abandon() {
  (@underway, @pressed, @pointers) = (none, none, Pointers.new())
}

fn finish(gesture: Gesture) {
  enclosed = gesture.enclosed(document.current)
  made = actions.change_ties((edit sketch) => gesture.apply(edit sketch))
  if notices.after_gesture(document.current, gesture.intent, enclosed, made) is some(notice) {
    toasts.show(notice)
  }

  if made is none { return }
  attention.select(made, is_fresh: @tool != :circle)
  if @tool != :wire { @tool = :move }
}
