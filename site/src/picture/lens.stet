// Works out where things in the shop appear on the canvas. There's no perspective, so every orange
// is the same size, and drawing them from back to front is exact.
import ../rules/lattice { Point }
import ../rules/pyramid { Pyramid }
import ./space
import ./vector { Vector }

// Oranges are drawn a little small, so that their skewers show between them.
pub const orange_radius = 0.455

// The angles are in radians. `spread` goes from 0, for a closed stack, to 1 for the exploded view.
// At the first angles, no gap is right behind another.
pub data Camera { yaw: F64 = 0.11, pitch: F64 = 0.49, spread: F64 = 0.0 }

pub fn Camera.orbit(edit self, right: F64, down: F64) {
  @yaw += right
  @pitch = (@pitch + down).clamp(0.15, 1.05)
}

// The result's x is to the right, its y is up the screen, and its z is toward the viewer.
fn Camera.view(self, place: Vector) -> Vector {
  right = place.x * @yaw.cos() - place.y * @yaw.sin()
  away = place.x * @yaw.sin() + place.y * @yaw.cos()
  Vector {
    x: right,
    y: place.z * @pitch.cos() + away * @pitch.sin(),
    z: place.z * @pitch.sin() - away * @pitch.cos(),
  }
}

// A point on the canvas, in pixels. One with a greater `nearness` is in front.
pub data Dot { x: F64, y: F64, nearness: F64 = 0.0 }
pub Dot is vector

pub fn Dot.distance(self, other: Dot) -> F64 { (@x - other.x).hypot(@y - other.y) }

// How far a step in the shop goes on the canvas, when an orange is `scale` pixels wide.
pub fn Camera.offset(self, step: Vector, scale: F64) -> Dot {
  seen = @view(step)
  Dot { x: seen.x * scale, y: -seen.y * scale, nearness: seen.z }
}

pub data Lens {
  stand: Pyramid,
  camera: Camera,
  width: F64,
  height: F64,
  scale: F64,          // An orange's width, in pixels.
  origins: List<Dot>,  // For each layer, where the shop's zero would appear if it moved with it.
}

pub fn board_radius(stand: Pyramid) -> F64 { space.layer_radius(stand, 0) + 0.85 }

// Makes the pyramid and its board as large as the canvas allows.
pub fn Lens.new(stand: Pyramid, chosen: Camera, width: F64, height: F64) -> Lens {
  // The exploded view looks from higher up, so that oranges don't hide the gaps behind them.
  camera = Camera { ..chosen, pitch: chosen.pitch + 0.42 * chosen.spread }
  shifts = staircase(stand, camera, Vector { x: width, y: 0.85 * height }.unit())
  (low, high) = bounds(stand, camera, shifts)
  scale = min(0.94 * width / (high.x - low.x), 0.88 * height / (high.y - low.y))
  origins = shifts.map(shift => {
    offset = (shift - (low + high) / 2.0) * scale
    Dot { x: 0.5 * width + offset.x, y: 0.51 * height - offset.y }
  })

  Lens { stand, camera, width, height, scale, origins }
}

// How far the exploded view moves each layer. They climb along `slope`, each clear of the last.
fn staircase(stand: Pyramid, camera: Camera, slope: Vector) -> List<Vector> {
  var shifts = List<Vector>(), top = 0.0
  for layer in 0..stand.layers {
    middle = camera.view(space.layer_middle(stand, layer))
    reaches =
      seen_corners(stand, camera, layer).map(corner => (corner - middle).dot(slope)).sorted()
    climb = if layer == 0 { 0.0 } else { top + 1.45 - reaches[0] }
    top = climb + reaches[reaches.size - 1]
    shifts.push((slope * climb - middle) * camera.spread)
  }

  shifts
}

fn seen_corners(stand: Pyramid, camera: Camera, layer: Int) -> List<Vector> {
  stand.corners(layer).map(corner => camera.view(space.locate(stand, corner)))
}

// The corners of a box round everything that's drawn.
fn bounds(stand: Pyramid, camera: Camera, shifts: [Vector]) -> (Vector, Vector) {
  (radius, rim) = (board_radius(stand), board_radius(stand) * camera.pitch.sin())
  var low = Vector { x: -radius, y: -rim - 0.75 * camera.pitch.cos() }
  var high = Vector { x: radius, y: rim }
  for layer, shift in shifts {
    for corner in seen_corners(stand, camera, layer) {
      high.x = max(high.x, corner.x + shift.x + 0.6)
      high.y = max(high.y, corner.y + shift.y + 0.6)
      low.y = min(low.y, corner.y + shift.y - 0.6)
    }
  }

  (low, high)
}

// Where a place appears, if it moves with this layer.
pub fn Lens.project(self, place: Vector, layer: Int = 0) -> Dot {
  @origins[layer] + @camera.offset(place, @scale)
}

pub fn Lens.see(self, point: Point) -> Dot {
  @project(space.locate(@stand, point), layer: @stand.layer_of(point))
}

pub fn Lens.radius(self) -> F64 { orange_radius * @scale }
