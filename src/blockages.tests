import ./sketches { maps_with_wall, sketch }

test "each passage has to be there again, on the same map and ground, and there may be more" {
  (found, wanted, is_included) = each(
    ("#.N.###.N.#", "#.N.#######", true),
    ("#.NN.######", "#.N.#######", true),
    ("#.N.#######", "#.N.###.N.#", false),
    ("#.O.#######", "#.N.#######", false),
    ("##.N.######", "#.N.#######", false),
    ("#.NNNNNNN.#", "#######.N.#", false),
  )
  blockages = Blockages.on(maps_with_wall(found))
  expect blockages.include(Blockages.on(maps_with_wall(wanted))) == is_included
}

test "a robot that was stranded has to be again, on the same map" {
  stranded = Blockages.on(sketch("N..\n...\n..."))
  expect Blockages.on(sketch("...\n...\n..N")).include(stranded)
  expect not Blockages.on(sketch("{each("O", "#", ".")}..\n...\n...")).include(stranded)
  expect stranded.include(Blockages.on(sketch("...\n...\n...")))
}
