// Shows the rules at work. A worm leaves a bead of slime on each point that it feels, and the worm
// that's being watched has rings around its narrowest point and at the limit of its reach.
import gpu
import graphics { RenderPass }
import shading { Quad, Rgba, Vec2, abs, black, rgba, smoothstep }
import ../garden/lawn { Lawn }
import ../garden/leaf { Leaf }
import ../garden/litter { Litter }
import ../garden/worm { Worm }
import ../rules/ledger { BurrowId, LeafId }
import ../rules/memory { Memory }
import ./night { Night }

const slime = rgba(1.1, 1.3, 1.4, 0.7)
const spotlight = rgba(0.3, 2.2, 3.0, 1)
const faint_spotlight = spotlight.rgb().with_alpha(0.3)

// A ring whose radius is 0 is a dot.
data Ring { at: Vec2, radius: F32 = 0, thickness: F32, color: Rgba }

fn mark_memory(edit rings: List<Ring>, memory: Memory, leaf: Leaf, is_watched: Bool) {
  for touch in memory.felt {
    rings.push(Ring {
      at: leaf.place_of(touch.point),
      thickness: 2.2,
      color: if is_watched { spotlight } else { slime },
    })
  }

  if is_watched {
    rings.push(Ring {
      at: leaf.place_of(memory.narrowest.point),
      radius: 7,
      thickness: 1.2,
      color: spotlight,
    })
  }
}

fn mark_worm(edit rings: List<Ring>, worm: Worm, litter: Litter, is_watched: Bool) {
  match worm.activity {
    :feeling(survey) =>
      mark_memory(edit rings, survey.memory, litter.leaves[survey.next.leaf], is_watched)
    :gripping(hold) | :tugging(hold) =>
      mark_memory(edit rings, hold.memory, litter.leaves[hold.edge.leaf], is_watched)
    else => {}
  }

  if is_watched {
    rings.push(Ring {
      at: worm.burrow(),
      radius: worm.length(),
      thickness: 1,
      color: faint_spotlight,
    })

    rings.push(Ring { at: worm.burrow(), radius: 10, thickness: 1, color: faint_spotlight })
  }
}

fn Ring.color_at(self, at: Vec2, night: Night) -> Rgba {
  outside = abs((at - @at).length() - @radius) - @thickness / 2
  @color.rgb().with_alpha(@color.a * night.coverage(outside) * min(@thickness / night.pixel, 1))
}

pub fn draw(edit pass: RenderPass, lawn: Lawn, watched: BurrowId?, night: Night) {
  var rings = List<Ring>()
  for _, worm in lawn.worms {
    if night.shows(worm.burrow()) { mark_worm(edit rings, worm, lawn.litter, watched == worm.id) }
  }

  pass.draw_quads(
    gpu.Buffer.of(rings),
    :alpha,
    ring => Quad.square(ring.at, ring.radius + ring.thickness + night.pixel),
    (pixel, ring) => ring.color_at(pixel.position_2d(), night),
  )
}
