import ../world { Deed, World, do_deed }

test "every loose leaf shows, even in a frame in which no time has passed" (
  deeds: [(Deed, u8, u8); 24],
) {
  set_time_limit(3m)
  var world = World()
  for (deed, x, y) in deeds {
    do_deed(edit world, deed, x, y)
    litter = world.lawn.litter
    expect litter.loose.all(id => presence(litter.leaves[id]) > 0)
  }
}
