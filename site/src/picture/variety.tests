// The code knows a cluster by its index in the crate. These let a test call it by its name.
import ../rules/lattice { Point }
import ../rules/stack { Placement }

pub fn indexes_of(clusters: [Variety]) -> List<Int> { clusters.map(cluster => Int(cluster)) }

pub fn placement_of(cluster: Variety, oranges: [Point]) -> Placement {
  Placement { cluster: Int(cluster), oranges }
}
