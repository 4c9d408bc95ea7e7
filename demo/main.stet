// Three jobs for the package: repairing a mesh, checking a flow and finding the gaps between
// sensors.
import chains { CellSet, Chain, Fraction, Measurement }

// A tetrahedron was exported with two copies of one corner, which left a crack.
fn repair_mesh() {
  var mesh = Chain<Int>.zero()
  for triangle in [[0, 2, 1], [0, 1, 3], [1, 2, 3], [2, 0, 4]] { mesh.add_cell(triangle) }

  Console.print("The mesh is open along {mesh.boundary()}")
  welded = mesh.map_vertices(corner => if corner == 4 { 3 } else { corner })
  Console.print("After welding 4 to 3, its boundary is {welded.boundary()}")
}

type Place = well | tank | house

fn check_flow() {
  var liters = Chain<Place>.cell([:well, :tank], Fraction(5))
  liters.add_cell([:tank, :house], Fraction(9, 2))
  Console.print("The tank gains {liters.boundary().weight([:tank])} of a liter")

  var climb = Measurement<Place>.zero()
  climb.set([:well, :tank], Fraction(12))
  climb.set([:house, :tank], Fraction(4))
  Console.print("The net lift is {climb.total(liters)} liter-meters")
}

// Each triangle is three sensors that cover the ground between them.
fn check_coverage(covered: [List<Text>]) {
  fence = Chain<Text>.ring(["north", "east", "south", "west"])

  // The fence's own edges cover no ground, but a gap may run along them.
  available = CellSet<Text>.of(covered + fence.terms().map(term => term.cell))
  match available.fill(fence) {
    :patch(patch) => Console.print("The field is covered by {patch}")
    :hole(measurement) =>
      Console.print("There's a gap: {measurement} totals {measurement.total(fence)} on the fence")
    :not_closed(_) => Console.print("The fence has loose ends at {fence.boundary()}")
  }

  for gap in available.holes(1).list {
    if gap.ring is some(sensors) {
      Console.print("The sensors around a gap are {sensors.join(", ")}")
    }
  }
}

fn main() {
  repair_mesh()
  check_flow()
  check_coverage([["north", "east", "south"]])
  check_coverage([["north", "east", "south"], ["north", "west", "south"]])
  check_coverage([["north", "east", "mast"], ["south", "west", "mast"]])
}
