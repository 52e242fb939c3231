// Where the names of boundaries and the rates of arrows are drawn.
import ../rules/links { End }
import ../rules/sketch { ServiceId }
import ../words
import ./crowd { Crowd }
import ./geometry { Frame, Point }
import ./placing
import ./scene { Arrow, Card, Region, Scene }

pub const name_height = 28.0
pub const rate_height = 21.0

// A label's frame takes in its outline.
const margin = 1.5

// This many spots on a spiral reach about a box's width from its middle.
const spots_nearby = 60

pub type Rates = Map<(End, End), Frame>
pub data Labels { names: Map<ServiceId, Frame>, rates: Rates }

pub fn name_text(region: Region) -> Text { words.shortened(region.service.name, 24) }

pub fn name_width(region: Region) -> F64 { 30.0 + 9.0 * F64(name_text(region).char_count()) }

pub fn rate_width(arrow: Arrow) -> F64 { 14.0 + 7.6 * F64(arrow.rate.with_commas().size) }

// The mark of a circle reaches past a name's plate, and so can a name that's all wide letters.
fn name_frame(region: Region) -> Frame {
  wide =
    name_text(region).chars.list().count(it => it is not 'a'..='l' | 'n'..='v' | 'x'..='z' | ' ')
  overhang = max(if region.is_in_circle { 30.0 } else { 0.0 }, 10.0 * F64(wide) - 30.0)
  Frame {
    center: region.outline.crown(),
    width: name_width(region) + overhang,
    height: name_height,
  }.grown(margin)
}

fn rate_frame(arrow: Arrow, shapes: [Frame]) -> Frame {
  center = arrow.curve.label_point(shapes)
  Frame { center, width: rate_width(arrow), height: rate_height }.grown(margin)
}

pub spec fn is_clear_of(cards: [Card], frame: Frame) -> Bool {
  every card in cards { not card.frame.overlaps(frame) }
}

// Places the name of every boundary, and the rates of these arrows.
pub fn Labels.of(drawn: Scene, arrows: [Arrow]) -> Labels {
  claim every region in drawn.regions { result.names.has(region.id) }
  claim every arrow in arrows { result.rates.has((arrow.from, arrow.to)) }
  claim every _, frame in result.names { is_clear_of(drawn.cards, frame) }
  claim every _, frame in result.rates { is_clear_of(drawn.cards, frame) }

  shapes = drawn.tiles.map(tile => scene.box_frame(Point.of(tile.box.spot)))
    + drawn.cards.map(card => card.frame)
  var crowd = Crowd(), names = Map<ServiceId, Frame>(), rates = Rates()
  for frame in shapes + drawn.tiles.filter_map(scene.badge_frame) { crowd.add(frame) }

  for region in drawn.regions {
    usual = name_frame(region)
    is_in_the_way = drawn.cards.any(card => card.frame.overlaps(usual))
    names[region.id] =
      settle(edit crowd, drawn.cards, usual, if is_in_the_way { around(usual) } else { [] })
  }

  // The cut arrows go first, so that their rates hold still when a selection shows others.
  place_rates(edit rates, edit crowd, drawn.cards, shapes, arrows.filter(it => it.is_cut))
  place_rates(edit rates, edit crowd, drawn.cards, shapes, arrows.filter(it => not it.is_cut))
  Labels { names, rates }
}

// Every rate that can have its usual place takes it, before any other looks for one.
fn place_rates(
  edit rates: Rates,
  edit crowd: Crowd,
  cards: [Card],
  shapes: [Frame],
  arrows: [Arrow],
) {
  proved require every _, frame in rates { is_clear_of(cards, frame) }
  claim every _, frame in rates { is_clear_of(cards, frame) }
  claim every ends, _ in old rates { rates.has(ends) }
  claim every arrow in arrows { rates.has((arrow.from, arrow.to)) }

  usual = arrows.map(arrow => rate_frame(arrow, shapes))
  for at, arrow in arrows {
    if crowd.has_room_for(usual[at]) {
      rates[(arrow.from, arrow.to)] = settle(edit crowd, cards, usual[at], [])
    }
  }

  for at, arrow in arrows {
    if rates.has((arrow.from, arrow.to)) { continue }
    spots = arrow.curve.points_from_middle() + around(usual[at])
    rates[(arrow.from, arrow.to)] = settle(edit crowd, cards, usual[at], spots)
  }
}

fn around(frame: Frame) -> List<Point> {
  List.filled_by(spots_nearby, number => placing.spiral(frame.center, number))
}

// Takes the first of these spots that's free, or else the usual one, but never covers a card.
fn settle(edit crowd: Crowd, cards: [Card], usual: Frame, spots: [Point]) -> Frame {
  claim is_clear_of(cards, result)

  free = spots.first_where(center => crowd.has_room_for(Frame { ..usual, center }))
  wanted = Frame { ..usual, center: free else usual.center }
  ends = [(0.0, -1.0), (0.0, 1.0), (-1.0, 0.0), (1.0, 0.0)].map(((x, y)) => {
    slide_off(cards, wanted, Point { x, y })
  })

  frame = ends.min_by(end => end.center.distance_to(wanted.center)) else panic("there's a heading")
  crowd.add(frame)
  frame
}

// Goes straight up, down or across, past one card after another, until it's clear.
fn slide_off(cards: [Card], start: Frame, heading: Point) -> Frame {
  claim is_clear_of(cards, result)

  var frame = start
  while cards.first_where(card => card.frame.overlaps(frame)) is some(card) {
    apart = card.frame.center.minus(frame.center)
    reach = heading.x.abs() * (card.frame.width + frame.width)
      + heading.y.abs() * (card.frame.height + frame.height)
    distance = apart.x * heading.x + apart.y * heading.y + reach / 2.0 + 1.0
    frame.center = frame.center.plus(heading.times(distance))
  }

  frame
}
