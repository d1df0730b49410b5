import shading { vec2 }

fn width_near(kind: Species, at: Vec2) -> F32 {
  nearest = of(kind).min_by(point => (point.at - at).length()) else panic("there's no outline")
  nearest.width
}

test "a stalk is narrower than a tip, and a tip is much narrower than a side" {
  for kind in Species.all {
    expect (of(kind)[stalk].at - vec2(-1, 0)).length() < 0.02
    expect of(kind)[stalk].width < width_near(kind, vec2(1, 0))
    expect width_near(kind, vec2(1, 0)) < width_near(kind, vec2(0.1, 0.2)) * 0.8
  }
}

test "every point that a worm can feel is on the edge of the leaf that's drawn" {
  for kind in Species.all {
    expect 12 <= of(kind).size <= 60
    for point in of(kind) {
      expect kind.shape().covers(point.at)
      expect not kind.shape().covers(point.at + point.at.normalize_or_zero() * 0.005)
    }
  }
}

test "a leaf's ends are its stalk and the tip of each lobe, and nothing else" {
  shape = each(Species.all).shape()
  tips = List.filled_by(2 * shape.side_lobes.to_int_clamped(0, 2) + 1, number => {
    lobe = F32(number) - shape.side_lobes
    length = (1 - shape.base) * (1 - shape.taper * lobe * lobe)
    vec2(shape.base, 0) + direction(lobe * shape.spread) * length
  })

  ends = trace_edge(shape).filter(point => point.is_end).map(point => point.at)
  for tip in tips[..] + [vec2(-1, 0)] { expect ends.any(end => (end - tip).length() < 0.04) }

  for end in ends {
    is_on_stalk = end.x < shape.base and end.y.abs() < 0.03
    expect is_on_stalk or tips.any(tip => (end - tip).length() < 0.2)
  }
}

test "each of a sweetgum leaf's five lobes has a narrow tip" {
  shape = Species.sweetgum.shape()
  for lobe in -2..=2 {
    beyond_tip = vec2(shape.base, 0) + direction(F32(lobe) * shape.spread) * 1.3
    expect width_near(:sweetgum, beyond_tip) < 0.17
  }
}
