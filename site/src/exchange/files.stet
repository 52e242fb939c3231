// Starting afresh, and the files that a sketch is saved in.
import browser
import json { Json }
import widgets/toasts
import ../example
import ../rules/sketch { Sketch }
import ../state/attention
import ../state/camera
import ../state/document
import ./damage
import ./report

// The wrapper says what kind of file this is.
data SketchFile { service_boundary_sketch: Sketch }
SketchFile is Json { is_saved = true }

// A sketch that could take the current one's place. A sentence calls it by its `name`.
pub data Replacement { sketch: Sketch, name: Text, notice: Text }

data Question { about: Sketch, replacement: Replacement }

var question: Question? = none

// What's waiting for someone to agree to it.
pub live waiting = @question?.replacement

pub fn start_blank() {
  offer(Replacement { sketch: Sketch(), name: "A blank sketch", notice: "Started a blank sketch." })
}

pub fn open_example() {
  offer(Replacement { sketch: example.shop(), name: "The example", notice: "Opened the example." })
}

// Undo doesn't outlast a reload, so this asks first if there's any work to lose.
fn offer(replacement: Replacement) {
  about = document.newest()
  if about.boxes.is_empty() or about == example.shop() or about == replacement.sketch {
    replace_with(replacement)
  } else {
    @question = Question { about, replacement }
  }
}

// A yes covers only the sketch that was asked about.
pub fn agree(saves_first: Bool) {
  Question { about, replacement } = @question.take() else return
  if document.newest() != about {
    toasts.show("Another tab had changed the sketch since you were asked.", kind: :warning)
    return offer(replacement)
  }

  if saves_first { save() }
  replace_with(replacement)
}

pub fn decline() { @question = none }

fn replace_with(replacement: Replacement) {
  Replacement { sketch, notice, .. } = replacement
  attention.select(none)
  is_new = sketch != document.current
  document.set(sketch)
  camera.fit()
  toasts.show(if is_new { "{notice} Undo brings back the one before." } else { notice })
}

pub fn save() {
  text = json.pretty(json.encode(SketchFile { service_boundary_sketch: document.current }))
  Files.download(File([text], "service-boundaries.json"))
}

pub fn save_plan() {
  Files.download(File([report.markdown(document.current)], "extraction-plan.md"))
}

pub fn save_unreadable() {
  text = document.unreadable_text() else return
  Files.download(File([text], "unreadable-sketch.txt"))
}

pub action open(file: File) {
  queue if running

  text = await Files.read_text(file) else ""
  sketch = sketch_in(text) catch problem {
    // Printing the problem itself would hide the name of an unknown key.
    reason = problem.public_message()
    toasts.show("That file isn't a sketch that this page can read: {reason}", kind: :error)
    return
  }

  offer(Replacement { sketch, name: "The file's sketch", notice: "Opened the file." })
}

pub fn sketch_in(text: Str) -> Sketch {
  damage.decode<SketchFile>(text, :file, inside: "service_boundary_sketch").service_boundary_sketch
}
