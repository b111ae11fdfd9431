import ../rules/gluing { Side, worlds }
import ../rules/grid { Door, Grid }
import ../rules/stroke { Spot, middle, middle_of_line }

fn place(world: Gluing, spot: Spot) -> Point { point_on(world, spot.x / 7.0, spot.y / 7.0) }

test "each surface brings together the very edges that its world glues" {
  world = worlds[each(0..12)]
  grid = Grid { width: 7, gluing: world }
  for cell in grid.cells() {
    for side in Side.all {
      door = Door { cell, side }
      arrival = grid.cross(door) else panic("a world has no open edge")
      here = place(world, middle_of_line(door))
      expect here.minus(place(world, middle_of_line(arrival))).length() < 1e-6
      expect here.minus(place(world, middle(cell))).length() > 0.01
    }
  }
}
