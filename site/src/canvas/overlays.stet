// Dotted lines over the sketch, for what hasn't happened yet.
import ../drawing/curve { Curve }
import ../drawing/geometry { Point }
import ../drawing/outline { Outline }
import ../drawing/placing
import ../drawing/scene
import ../editing/gesture { Gesture }
import ../rules/links
import ../rules/moves { Move }
import ../rules/sketch { BoxId, Sketch, monolith }
import ../state/document
import ../words

// The line that the pointer draws.
pub view Trail(gesture: Gesture) {
  match gesture.intent {
    :circle | :tie => {
      points = gesture.trail.map(point => point.svg()).join("L")
      <path class="trail loop" d="M{points}"/>
    }
    :wire(from) => {
      start = Point.of(document.current.boxes.get(from)?.spot else return)
      edge = scene.box_frame(start).edge_toward(gesture.end())
      <path class="trail" d="M{edge.svg()}L{gesture.end().svg()}"/>
    }
    :carry_box(_) | :carry_service(_) => {}
  }
}

// Where a suggested move would put its boxes, and any boundary that would then go round them.
pub view Ghosts(move: Move) {
  live moved = placing.carried_out(document.current, move)
  live boundary = Outline.around(scene.frames_of(@moved, @moved.members(move.to)))

  if move.to != monolith and not links.is_collapsed(@moved, move.to) {
    <path class="trail loop" d={@boundary.path()}/>
  }
  for id in move.boxes {
    if @moved.boxes.has(id) { <Ghost id={id} moved={@moved}/> }
  }
}

view Ghost(id: BoxId, moved: Sketch) {
  (from, to) = (scene.frame_for(document.current, id), scene.frame_for(moved, id))

  <g class="ghost-box">
    <path class="trail" d={Curve.between(from, to).line()}/>
    if links.end_of(moved, id) == :box(id) {
      <rect x={to.left()} y={to.top()} width={to.width} height={to.height} rx="9"/>
      <text x={to.center.x} y={to.center.y}>{words.shortened(moved.box_name(id), 14)}</text>
    }
  </g>
}
