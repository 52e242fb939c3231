// The canvas, which draws the sketch in layers.
import ../drawing/scene { Scene }
import ../rules/sketch { Sketch }
import ./shapes { ArrowShape, CardShape, Moat, RateLabel, RegionLabel, RegionShape, TileShape }

pub view Canvas(sketch: Sketch) {
  live drawn = Scene.of(sketch)
  live frame = scene.whole_view(sketch)

  <svg
    id="canvas"
    viewBox="{@frame.left()} {@frame.top()} {@frame.width} {@frame.height}"
    role="group"
    aria-label="Sketch"
  >
    for region in @drawn.regions { <RegionShape region={region}/> }
    for tile in @drawn.tiles {
      if tile.is_enclave { <Moat tile={tile}/> }
    }
    for arrow in @drawn.arrows key (arrow.from, arrow.to) { <ArrowShape arrow={arrow}/> }
    for tile in @drawn.tiles { <TileShape tile={tile}/> }
    for card in @drawn.cards { <CardShape card={card}/> }
    for arrow in @drawn.arrows key (arrow.from, arrow.to) {
      if arrow.is_cut { <RateLabel arrow={arrow}/> }
    }
    for region in @drawn.regions { <RegionLabel region={region}/> }
  </svg>
}
