import shading { vec2 }
import ../world { Tool, World }

type Deed = stroke(Tool) | shake_tree | wait

test "every loose leaf shows, even in a frame in which no time has passed" (deeds: [Deed; 6]) {
  set_time_limit(3m)
  var world = World()
  for deed in deeds {
    match deed {
      :stroke(tool) => {
        world.obey(:start_drag(vec2(200, 300)))
        if tool == :pull { world.obey(:take_leaf(vec2(480, 300))) }
        world.obey(:drag(tool, vec2(700, 400)))
      }
      :shake_tree => world.obey(:shake_tree)
      :wait => world.step(1.0 / 60.0)
    }

    litter = world.lawn.litter
    expect litter.loose.all(id => presence(litter.leaves[id]) > 0)
  }
}
