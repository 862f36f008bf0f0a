import ../samples { monsoon, the_divide }

test "on all the rock of The Divide and Monsoon, pink slopes are reddish and violet ones bluish" {
  set_time_limit(120s)
  world = [the_divide, monsoon][each(0, 1)].world()
  (terrain, land) = (world.terrain.value, Survey(world))
  var counts = [0, 0]
  for cell in grid.all_cells() {
    if cell.is_on_edge() { continue }
    owner = land.owner(cell) else continue
    corners = [cell, Cell { ..cell, column: cell.column + 1 }, Cell { ..cell, row: cell.row + 1 }]
    if owner > 1
        or corners.any(corner => land.owner(corner) != owner or not terrain.is_rock(corner)) {
      continue
    }

    color = dyed_color(terrain, land, corners)
    lean = min(color.red, 255.0) - min(color.blue, 255.0)
    expect if owner == 0 { lean > 25.0 } else { lean < -10.0 }
    counts[owner] += 1
  }

  expect counts.all(count => count > 10)
}
