// Works out where things in the shop appear on the canvas. There's no perspective, so every orange
// is the same size, and drawing them from back to front is exact.
import ../rules/lattice { Point }
import ../rules/pyramid { Pyramid }
import ./space
import ./vector { Vector }

// Oranges are drawn a little small, so that their skewers show between them.
pub const orange_radius = 0.455

// The angles are in radians. `spread` goes from 0, for a closed stack, to 1 for the exploded view.
// At the first angles, no gap is right behind another.
pub data Camera { yaw: F64 = 0.11, pitch: F64 = 0.49, spread: F64 = 0.0 }

pub fn Camera.orbit(edit self, right: F64, down: F64) {
  @yaw += right
  @pitch = (@pitch + down).clamp(0.15, 1.05)
}

// The result's x is to the right, its y is up the screen, and its z is toward the viewer.
pub fn Camera.view(self, place: Vector) -> Vector {
  right = place.x * @yaw.cos() - place.y * @yaw.sin()
  away = place.x * @yaw.sin() + place.y * @yaw.cos()
  Vector {
    x: right,
    y: place.z * @pitch.cos() + away * @pitch.sin(),
    z: place.z * @pitch.sin() - away * @pitch.cos(),
  }
}

// A point on the canvas, in pixels. One with a greater `nearness` is in front.
pub data Dot { x: F64, y: F64, nearness: F64 = 0.0 }
pub Dot is vector

pub fn Dot.distance(self, other: Dot) -> F64 { (@x - other.x).hypot(@y - other.y) }

pub data Lens {
  stand: Pyramid,
  camera: Camera,
  width: F64,
  height: F64,
  scale: F64,  // An orange's width, in pixels.
  origin: Dot,
}

pub fn board_radius(stand: Pyramid) -> F64 { space.layer_radius(stand, 0) + 1.0 }

// Makes the pyramid and its board as large as the canvas allows.
pub fn Lens.new(stand: Pyramid, camera: Camera, width: F64, height: F64) -> Lens {
  apex = camera.view(space.locate(stand, Point {})).y + rise(stand, camera, stand.layers - 1)
  rim = board_radius(stand) * camera.pitch.sin()
  (above, below) = (max(apex + 0.6, rim), rim + 0.75 * camera.pitch.cos())
  scale = min(0.86 * height / (above + below), 0.46 * width / board_radius(stand))
  origin = Dot { x: width / 2.0, y: 0.51 * height + (above - below) * scale / 2.0 }
  Lens { stand, camera, width, height, scale, origin }
}

// How far up the screen the exploded view moves a layer, so that it clears all those below it.
fn rise(stand: Pyramid, camera: Camera, layer: Int) -> F64 {
  closed = space.layer_height(stand.base) * camera.pitch.cos()
  var total = 0.0
  for lower in 0..layer {
    reach = space.layer_radius(stand, lower) + space.layer_radius(stand, lower + 1)
    total += reach * camera.pitch.sin() + 1.0 - closed
  }

  total * camera.spread
}

// Where a place appears, if it moves with this layer.
pub fn Lens.project(self, place: Vector, layer: Int = 0) -> Dot {
  seen = @camera.view(place)
  up = seen.y + rise(@stand, @camera, layer)
  @origin + Dot { x: seen.x * @scale, y: -up * @scale, nearness: seen.z }
}

pub fn Lens.see(self, point: Point) -> Dot {
  @project(space.locate(@stand, point), layer: @stand.layer_of(point))
}

pub fn Lens.radius(self) -> F64 { orange_radius * @scale }
