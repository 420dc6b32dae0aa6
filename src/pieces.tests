fn ways_out(piece: Piece, heading: Heading) -> List<Heading> {
  at = Position { row: 0, column: 0 }
  moves(Map.of_pairs([(at, piece)]), Pose { at, heading }).map(pose => pose.heading)
}

test "a junction leads every way but back" {
  expect ways_out(Piece { arms: four_ways }, :east) == [:north, :east, :south]
}

test "a crossing only leads straight on" {
  heading = each(Heading.all)
  expect ways_out(Piece { arms: four_ways, shape: :crossing }, heading) == [heading]
}

test "a curve in a line can't be taken from behind" {
  switch = Piece { arms: Arms { ..level, south: true }, shape: :curve(:west, :south) }
  expect ways_out(switch, :east) == [:east, :south]
  expect ways_out(switch, :west) == [:west]
  expect ways_out(switch, :north) == [:west]
}

test "no path runs against the flow, or comes in where there's no arm" {
  tee = Piece { arms: Arms { ..level, south: true }, flow: :east }
  expect ways_out(tee, :north) == [:east]
  expect ways_out(tee, :west).is_empty()
  expect ways_out(tee, :south).is_empty()
}
