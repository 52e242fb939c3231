// Starting afresh, and the files that a sketch is saved in.
import browser
import json { Json }
import widgets/toasts
import ../example
import ../rules/sketch { Sketch }
import ../state/attention
import ../state/camera
import ../state/document
import ./report

// Every field of a sketch has a default, so without this wrapper any JSON would open as a blank
// one.
data SketchFile { service_boundary_sketch: Sketch }
SketchFile is Json { is_saved = true }

pub fn start_blank() { replace_with(Sketch(), "Started a blank sketch.") }

pub fn open_example() { replace_with(example.shop(), "Opened the example.") }

fn replace_with(sketch: Sketch, notice: Str) {
  attention.select(none)
  is_new = document.change((edit it) => replace(edit it, sketch) != sketch)
  camera.fit()
  toasts.show(if is_new { "{notice} Undo brings back the one before." } else { notice })
}

pub fn save() {
  text = json.pretty(json.encode(SketchFile { service_boundary_sketch: document.current }))
  Files.download(File([text], "service-boundaries.json"))
}

pub fn save_plan() {
  Files.download(File([report.markdown(document.current)], "extraction-plan.md"))
}

pub action open(file: File) {
  queue if running

  text = await Files.read_text(file) else ""
  opened = json.decode<SketchFile>(text) catch problem {
    toasts.show("That file isn't a sketch that this page can read: {problem}", kind: :error)
    return
  }

  replace_with(opened.service_boundary_sketch, "Opened the file.")
}
