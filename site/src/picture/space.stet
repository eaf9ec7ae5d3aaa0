// Stands the lattice up in the shop, so that a pyramid's layers are level.
import ../rules/lattice { Point }
import ../rules/pyramid { Base, Pyramid }
import ./vector { Vector }

fn as_vector(point: Point) -> Vector {
  Vector { x: F64(point.x), y: F64(point.y), z: F64(point.z) }
}

// Where a step on the lattice leads.
pub fn direction(base: Base, step: Point) -> Vector {
  east = as_vector(base.row).unit()
  up = east.cross(as_vector(base.column)).unit()
  widths = as_vector(step) / F64(lattice.touching).sqrt()
  Vector { x: widths.dot(east), y: widths.dot(up.cross(east)), z: widths.dot(up) }
}

fn layer_height(base: Base) -> F64 { -direction(base, base.down).z }

pub fn layer_middle(stand: Pyramid, layer: Int) -> Vector {
  Vector { z: layer_height(stand.base) * F64(layer) }
}

// The middle of the bottom layer is at zero.
pub fn locate(stand: Pyramid, point: Point) -> Vector {
  direction(stand.base, point) + layer_middle(stand, stand.layers - 1)
}

// From the pyramid's axis to the center of a corner orange.
pub fn layer_radius(stand: Pyramid, layer: Int) -> F64 {
  slope = direction(stand.base, stand.base.down)
  slope.x.hypot(slope.y) * F64(stand.layers - 1 - layer)
}

test "layers are level, and the shop keeps the lattice's distances" {
  (base, height) = each((Base.triangular, 0.8165), (Base.square, 0.7071))
  stand = Pyramid(base, 4)
  for a in stand.positions {
    expect locate(stand, a).z.is_near(height * F64(stand.layer_of(a)), 0.001)
    for b in stand.positions {
      between = locate(stand, a) - locate(stand, b)
      expect (2.0 * between.dot(between)).is_near(F64(a.squared_distance(b)), 0.001)
    }
  }
}
