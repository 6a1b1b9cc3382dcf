import vectors
import ../support/balls { ribbon_of }
import ../support/plane { area, crosses_itself, distance_to }
import ./imprint { Imprint }
import ./marks { Mark }
import ./ribbon { Ribbon }
import ./rolling { Point, direction }

fn width_of(flat: Ribbon) -> F64 { (flat.ribs[0].left - flat.ribs[0].right).length() }

fn patch_of(flat: Ribbon, strip: [Mark], index: Size) -> Patch {
  Patch(flat.ribs, strip[index], flat.pose_past(index, strip[index].before), width_of(flat))
}

test "on a straight strip, a mark has the outline that straight sheets give it" {
  (flat, strip) = ribbon_of("dodecahedron.130.20800")
  for i, mark in strip {
    Patch { center, outline, .. } = patch_of(flat, strip, i)
    Imprint { reach, lean, .. } = Imprint(mark.slant, 20.8)
    expect area(outline).is_near(2.0 * reach * 20.8, 1e-6)
    for (x, y) in [(lean - reach, -10.4), (lean + reach, -10.4), (reach - lean, 10.4)] {
      expect outline.any(corner => (corner - center.at - vectors.vec2(x, y)).length() < 1e-6)
    }
  }
}

// The last two have the tightest bends and the flattest slants, where tips are blunted.
test "in a bend, a mark runs from edge to edge at its slant, and stops short of its neighbors" {
  set_time_limit(120s)
  (flat, strip) = ribbon_of(
    each(
      "cube-trim.120.40000",
      "dodecahedron-trim-trim.300.40000",
      "tetrahedron-fan-trim-trim-trim.300.40000",
    )
  )

  strip_width = width_of(flat)
  for i in 1..strip.size - 1 {
    Patch { mark, center, outline } = patch_of(flat, strip, i)
    near = flat.ribs[flat.cuts[i - 1]..=flat.cuts[i + 2]]
    for edge in [near.map(rib => rib.left), near.map(rib => rib.right)] {
      expect outline.count(corner => distance_to(corner, edge) < 1e-6) >= 2
    }

    middle = near.map(rib => rib.pose.at)
    expect outline.all(corner => distance_to(corner, middle) < 0.501 * strip_width)
    expect not crosses_itself(outline)

    // Each side is half a strip's width from a line through the crossing, at the mark's slant.
    slanted = direction(center.heading - F64(mark.slant).to_radians())
    offsets = outline.map(corner => (corner - center.at).cross(slanted) / strip_width)
    expect offsets.all(offset => offset.abs() < 0.5001)
    expect [-0.5, 0.5].all(side => offsets.count(offset => offset.is_near(side, 1e-9)) >= 2)
    (behind, ahead) = (patch_of(flat, strip, i - 1).center, patch_of(flat, strip, i + 1).center)
    expect outline.all(corner => how_far_along(near, corner) > behind.along)
    expect outline.all(corner => how_far_along(near, corner) < ahead.along)
  }
}

fn how_far_along(ribs: [ribbon.Rib], point: Point) -> F64 {
  nearest = ribs.min_by(rib => distance_to(point, [rib.left, rib.right]))
  nearest?.pose.along else panic("a strip has ribs")
}
