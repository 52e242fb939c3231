// Frames that are filed by the squares of a grid, so that looking for room reads only those nearby.
import ./geometry { Frame }

const square = 96.0

pub type Crowd { squares: Map<(Int, Int), List<Frame>> = Map() }

pub fn Crowd.new() -> Crowd { Crowd {} }

pub fn Crowd.add(edit self, frame: Frame) {
  for column in line_at(frame.left())..=line_at(frame.left() + frame.width) {
    for row in line_at(frame.top())..=line_at(frame.top() + frame.height) {
      @squares.get_or_insert((column, row), []).push(frame)
    }
  }
}

pub fn Crowd.has_room_for(self, frame: Frame) -> Bool {
  for column in line_at(frame.left())..=line_at(frame.left() + frame.width) {
    for row in line_at(frame.top())..=line_at(frame.top() + frame.height) {
      others = @squares.get((column, row)) else continue
      if others.any(other => other.overlaps(frame)) { return false }
    }
  }

  true
}

fn line_at(coordinate: F64) -> Int {
  (coordinate / square).floor().to_int() else panic("all that's drawn has a place")
}
