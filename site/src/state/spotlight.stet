// What the canvas picks out, for the row of the panel that's being pointed at.
import ../editing/subject { Subject }
import ../rules/moves { Move }
import ../rules/sketch { BoxId }
import ./attention
import ./document
import ./pointer

data Beam { boxes: List<BoxId>, move: Move? = none }

var beam: Beam? = none

// Every other box is dimmed, unless this is empty.
pub live lit: List<BoxId> = match pointer.underway {
  some(gesture) => if gesture.intent == :tie { gesture.enclosed(document.current) } else { [] }
  none => @beam?.boxes else operation_members(attention.selected)
}

pub live pointed_move = @beam?.move

fn operation_members(subject: Subject?) -> List<BoxId> {
  some(:operation(id)) = subject else return []
  document.current.operations[id].members.keys()
}

pub fn shine_on(boxes: [BoxId]) { @beam = Beam { boxes } }

pub fn show_move(move: Move) {
  @beam = Beam { boxes: move.boxes + document.current.members(move.to), move }
}

pub fn turn_off() { @beam = none }

// A row that's removed from under the pointer never hears it leave.
task turn_off_after_change {
  restart on document.current, attention.selected

  turn_off()
}
