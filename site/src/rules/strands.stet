// The dependencies that hold a circle together.
import ./reach { Circle, Dependency }
import ./sketch { Sketch }

pub data Strand { dependency: Dependency, rate: Int }

// The traffic on the direct wires from each of a circle's services to each other, lightest first.
pub fn of(sketch: Sketch, circle: Circle) -> List<Strand> {
  var rates = Map<Dependency, Int>()
  for wire in sketch.wires {
    (from, to) = (sketch.home(wire.route.from), sketch.home(wire.route.to))
    if wire.is_direct() and from != to and circle.has(from) and circle.has(to) {
      rates.get_or_insert(Dependency { from, to }, 0) += wire.rate
    }
  }

  rates.map((dependency, rate) => Strand { dependency, rate }).sorted_by(strand => strand.rate)
}
