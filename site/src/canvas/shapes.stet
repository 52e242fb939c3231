// The shapes on the canvas. Each passes its attributes and handlers to its outermost element.
import icons { Icon }
import ../drawing/geometry { Point }
import ../drawing/labels
import ../drawing/scene {
  Arrow, Card, Region, Tile, box_height, box_width, card_height, card_width,
}
import ../words

// A table is a drum, whose lid is drawn over it.
const drum = "M-64 -15A64 8 0 0 1 64 -15V15A64 8 0 0 1 -64 15Z"
const lid = "M-64 -15A64 8 0 0 0 64 -15"

pub view TileShape(tile: Tile, ...g) {
  <g
    class="tile"
    class.tinted={tile.hue is not none}
    style.--hue={tile.hue else 0}
    transform="translate({Point.of(tile.box.spot).svg()})"
    ...
  >
    <title>{tile.box.name}</title>
    if tile.box.kind == :table {
      <path class="body" d={drum}/>
      <path class="lid" d={lid}/>
    } else {
      <Plate width={box_width} height={box_height} radius={9.0} class="body"/>
    }
    <BoxName name={tile.box.name} is_table={tile.box.kind == :table}/>
    if tile.box.is_pinned {
      <Mark icon={icons.pin} x={-60.0} y={-20.0} class="pinned"/>
    }
    match tile.tie {
      :whole => <Mark icon={icons.link} x={60.0} y={-20.0} class="whole"/>
      :split => <Mark icon={icons.unlink} x={60.0} y={-20.0} class="split"/>
      :untied => {}
    }
    if scene.badge_frame(tile) is some(badge) {
      <g class="writers" transform="translate({badge.center.minus(Point.of(tile.box.spot)).svg()})">
        <Plate width={badge.width} height={badge.height} radius={9.5}/>
        <text>"{tile.writers} writers"</text>
      </g>
    }
  </g>
}

// A long name is set smaller, and only then cut short.
view BoxName(name: Str, is_table: Bool) {
  short = words.shortened(name, 20)
  size = min(if is_table { 14.0 } else { 15.0 }, 195.0 / F64(short.char_count()))

  <text
    class="name"
    class.table={is_table}
    y={if is_table { 7 } else { 0 }}
    style.font-size="{size}px"
  >
    {short}
  </text>
}

// A patch of bare canvas, which shows that a box isn't part of the service all round it.
pub view Moat(tile: Tile) {
  <g transform="translate({Point.of(tile.box.spot).svg()})">
    <Plate width={box_width + 20.0} height={box_height + 22.0} radius={18.0} class="moat"/>
  </g>
}

pub view RegionShape(region: Region, is_selected: Bool, ...path) {
  <path
    class="region tinted"
    class.selected={is_selected}
    style.--hue={region.service.hue}
    d={region.outline.path()}
    ...
  />
}

pub view RegionLabel(region: Region, point: Point, ...g) {
  width = labels.name_width(region)

  <g
    class="region-label tinted"
    style.--hue={region.service.hue}
    transform="translate({point.svg()})"
    ...
  >
    <Plate width={width} height={labels.name_height} radius={14.0} class="body"/>
    <text>{labels.name_text(region)}</text>
    if region.is_in_circle {
      <Mark icon={icons.refresh_cw} x={width / 2.0 + 4.0} y={0.0} class="circle"/>
    }
  </g>
}

pub view CardShape(card: Card, ...g) {
  <g
    class="service-card tinted"
    style.--hue={card.service.hue}
    transform="translate({card.frame.center.svg()})"
    ...
  >
    <g transform="translate(0 7)">
      <Plate width={card_width - 16.0} height={card_height} radius={16.0} class="behind"/>
    </g>
    <Plate width={card_width} height={card_height} radius={16.0} class="body"/>
    <text class="name" y="-26">{words.shortened(card.service.name, 16)}</text>
    <text class="total" y="4">"{words.per_minute(card.received)} in"</text>
    <text class="total" y="25">"{words.per_minute(card.sent)} out"</text>
    if card.is_in_circle {
      <Mark icon={icons.refresh_cw} x={86.0} y={-42.0} class="circle"/>
    }
  </g>
}

pub view ArrowShape(arrow: Arrow, is_selected: Bool, ...g) {
  <g
    class="arrow"
    class.selected={is_selected}
    class.cut={arrow.is_cut}
    class.reads={arrow.only_reads}
    class.decoupled={arrow.is_decoupled}
    ...
  >
    <path class="reach" d={arrow.curve.line()}/>
    <path class="line" d={arrow.curve.line()} stroke-width={thickness(arrow)}/>
    <path class="head" d={arrow.curve.head()}/>
  </g>
}

// Rates differ by thousands of times, so a line thickens with the number of digits. A dotted one
// has to be thicker to be seen.
fn thickness(arrow: Arrow) -> F64 {
  least = if arrow.is_decoupled { 3.0 } else { 1.2 }
  (F64(arrow.rate + 1).log10() * 1.1 - 0.4).clamp(least, 5.0).round_to(1)
}

pub view RateLabel(arrow: Arrow, point: Point, ...g) {
  <g class="rate" class.cut={arrow.is_cut} transform="translate({point.svg()})" ...>
    <Plate width={labels.rate_width(arrow)} height={labels.rate_height} radius={10.5}/>
    <text>{arrow.rate.with_commas()}</text>
  </g>
}

view Plate(width: F64, height: F64, radius: F64, ...rect) {
  <rect x={-width / 2.0} y={-height / 2.0} width={width} height={height} rx={radius} .../>
}

view Mark(icon: icons.Drawing, x: F64, y: F64, ...g) {
  <g class="mark" transform="translate({x} {y})" ...>
    <circle r="11"/>
    <Icon name={icon} x="-7" y="-7" width="14" height="14"/>
  </g>
}
