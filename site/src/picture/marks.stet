// Shows the rules at work. A worm leaves a bead of slime on each point that it feels, and the worm
// that's being watched has rings around its narrowest point and at the limit of its reach.
import gpu
import graphics { RenderPass }
import shading { Quad, Rgba, Vec2, abs, black, rgb, rgba }
import ../garden/lawn { Lawn }
import ../garden/leaf { Leaf }
import ../garden/litter { Litter }
import ../garden/worm { Worm }
import ../rules/memory { Memory }
import ./night { Night }

const slime = rgba(1.1, 1.3, 1.4, 0.7)
const faint_spotlight = rgba(0.3, 2.2, 3.0, 0.3)
const violet = rgb(1.6, 0.08, 3.0)

// A ring whose radius is 0 is a dot.
data Ring { at: Vec2, radius: F32 = 0, thickness: F32, color: Rgba }

// Each place that a worm has felt on the leaf that it's at, and the narrowest of them.
data Felt { places: List<Vec2>, narrowest: Vec2 }

fn felt_on(leaf: Leaf, memory: Memory) -> Felt {
  Felt {
    places: memory.felt.map(touch => leaf.place_of(touch.point)),
    narrowest: leaf.place_of(memory.narrowest.point),
  }
}

fn felt_by(worm: Worm, litter: Litter) -> Felt? {
  match worm.activity {
    :feeling(survey) => felt_on(litter.leaves[survey.next.leaf], survey.memory)
    :gripping(hold) | :tugging(hold) => felt_on(litter.leaves[hold.edge.leaf], hold.memory)
    else => none
  }
}

fn Ring.color_at(self, at: Vec2, night: Night) -> Rgba {
  outside = abs((at - @at).length() - @radius) - @thickness / 2
  @color.rgb().with_alpha(@color.a * night.coverage(outside) * min(@thickness / night.pixel, 1))
}

pub fn draw_slime(edit pass: RenderPass, lawn: Lawn, night: Night) {
  var rings = List<Ring>()
  for _, worm in lawn.worms {
    if not night.shows(worm.burrow()) { continue }
    felt = felt_by(worm, lawn.litter) else continue
    for at in felt.places { rings.push(Ring { at, thickness: 2.2, color: slime }) }
  }

  draw_rings(edit pass, rings, night)
}

// Its beads are large, of a color that nothing else has, and rimmed in black.
pub fn draw_watched(edit pass: RenderPass, worm: Worm, litter: Litter, night: Night) {
  var rings: List<Ring> = [
    Ring { at: worm.burrow(), radius: worm.length(), thickness: 1, color: faint_spotlight },
    Ring { at: worm.burrow(), radius: 10, thickness: 1, color: faint_spotlight },
  ]

  if felt_by(worm, litter) is some(felt) {
    bead = max(4.5, night.pixel * 5)
    for (extra, color) in [(bead * 0.5, black), (F32(0), night.shining(violet, felt.narrowest))] {
      for at in felt.places {
        rings.push(Ring { at, thickness: bead + extra, color: color.opaque() })
      }

      rings.push(Ring {
        at: felt.narrowest,
        radius: bead * 1.6,
        thickness: bead * 0.3 + extra,
        color: color.opaque(),
      })
    }
  }

  draw_rings(edit pass, rings, night)
}

fn draw_rings(edit pass: RenderPass, rings: [Ring], night: Night) {
  pass.draw_quads(
    gpu.Buffer.of(rings),
    :alpha,
    ring => Quad.square(ring.at, ring.radius + ring.thickness + night.pixel),
    (pixel, ring) => ring.color_at(pixel.position_2d(), night),
  )
}
