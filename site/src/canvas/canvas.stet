// The canvas, which draws the sketch in layers, and hands the pointer's events on.
import extra/gestures
import ../drawing/geometry { Point }
import ../drawing/labels
import ../drawing/scene { Arrow, Scene }
import ../editing/subject { Subject }
import ../rules/links { End }
import ../state/attention
import ../state/camera
import ../state/commands
import ../state/document
import ../state/glide
import ../state/pointer
import ../state/spotlight
import ./overlays { Ghosts, Trail }
import ./shapes { ArrowShape, CardShape, Moat, RateLabel, RegionLabel, RegionShape, TileShape }

live drawn =
  Scene.of(glide.shown, held: pointer.underway.map(it => it.held_cards(document.current)))

live lit_ends = Set.of(spotlight.lit.map(id => links.end_of(document.current, id)))

fn is_dim(ends: [End]) -> Bool {
  not @lit_ends.is_empty() and not ends.all(end => @lit_ends.has(end))
}

pub view Canvas() {
  <svg
    id="canvas"
    class="tool-{pointer.tool.name}"
    viewBox="{camera.frame.left()} {camera.frame.top()} {camera.frame.width} {camera.frame.height}"
    role="group"
    aria-label="Canvas"
    tabindex="-1"
    on.keydown={commands.press_on_canvas(event)}
    on.pointerdown={pointer.press(event)}
    on.pointermove={pointer.drag(event)}
    on.pointerup={pointer.lift(event)}
    on.pointercancel={pointer.abandon()}
    on.wheel.prevent={if pointer.underway is none { camera.follow(gestures.wheel(event), event) }}
  >
    <Backdrop/>
    <Regions/>
    <Arrows/>
    <Boxes/>
    if spotlight.pointed_move is some(move) { <Ghosts move={move}/> }
    <Labels/>
    if pointer.underway is some(gesture) { <Trail gesture={gesture}/> }
  </svg>
}

// This reaches past the canvas's edges, so that a drag can also start beside the toolbar.
view Backdrop() {
  area = camera.frame.grown(10.0 * max(camera.frame.width, camera.frame.height))

  <rect x={area.left()} y={area.top()} width={area.width} height={area.height} fill="transparent"/>
}

view Regions() {
  for region in @drawn.regions {
    <RegionShape
      region={region}
      is_selected={attention.selected == :service(region.id)}
      on.pointerdown={pointer.aim(:service(region.id))}
    />
  }
  for tile in @drawn.tiles {
    if tile.is_enclave { <Moat tile={tile}/> }
  }
}

view Arrows() {
  for arrow in @drawn.arrows key (arrow.from, arrow.to) {
    <ArrowShape
      arrow={arrow}
      class.dim={is_dim([arrow.from, arrow.to])}
      is_selected={attention.selected == :arrow(arrow.from, arrow.to)}
      on.pointerdown={pointer.aim(:arrow(arrow.from, arrow.to))}
    />
  }
}

view Boxes() {
  for card in @drawn.cards {
    <Handle
      subject={:service(card.id)}
      label="{card.service.name} service"
      point={card.frame.center}
    >
      <CardShape card={card} class.dim={is_dim([:service(card.id)])}/>
    </Handle>
  }
  for tile in @drawn.tiles {
    <Handle
      subject={:box(tile.id)}
      label="{tile.box.name} {tile.box.kind.name}"
      point={Point.of(tile.box.spot)}
    >
      <TileShape tile={tile} class.dim={is_dim([:box(tile.id)])}/>
    </Handle>
  }
}

// Makes a shape something that can be selected, by the pointer or the keyboard. The view follows
// Tab and not the focus, which a press also gives, since it mustn't shift under a drag.
view Handle(subject: Subject, label: Str, point: Point, children: view()) {
  <g
    class="handle"
    role="button"
    tabindex="0"
    aria-label={label}
    aria-pressed={attention.selected == subject}
    on.pointerdown={pointer.aim(subject)}
    on.keyup={if event.key == "Tab" { camera.pan_to(point) }}
    on.keydown.enter={attention.select(subject)}
    on.keydown.space.prevent={attention.select(subject)}
  >
    children()
  </g>
}

view Labels() {
  live rated = @drawn.arrows.filter(arrow => shows_rate(arrow))
  live placed = labels.Labels.of(@drawn, @rated)

  for arrow in @rated key (arrow.from, arrow.to) {
    <RateLabel
      arrow={arrow}
      point={@placed.rates[(arrow.from, arrow.to)].center}
      class.dim={is_dim([arrow.from, arrow.to])}
      on.pointerdown={pointer.aim(:arrow(arrow.from, arrow.to))}
    />
  }
  for region in @drawn.regions {
    point = @placed.names[region.id].center
    <Handle subject={:service(region.id)} label="{region.service.name} service" point={point}>
      <RegionLabel region={region} point={point}/>
    </Handle>
  }
}

// A rate on every arrow would bury the ones that matter.
fn shows_rate(arrow: Arrow) -> Bool {
  arrow.is_cut or match attention.selected {
    some(:box(id)) => arrow.from == :box(id) or arrow.to == :box(id)
    some(:arrow(from, to)) => arrow.from == from and arrow.to == to
    else => false
  }
}
