// Flattens the bands into swaths of the picture, in the order that they're painted.
import ./bands { Band }
import ./camera { Point, Turn }
import ./outlines { Outline }
import ./sight { Sight }

// A rung as it's seen. `light` is 1 where the strip shows its own color.
pub data Slice { left: Point, right: Point, light: F64, height: F64 }

// A run of one band that all faces the same way. `ridges` are parts of the solid in front of it.
pub data Swath { strip: Size, slices: List<Slice>, ridges: List<Outline> = [] }

// From back to front. The far side is seen from within, so there the lower bands are nearer.
pub data Scene {
  far_over: List<Swath> = [],
  far_under: List<Swath> = [],
  near_under: List<Swath> = [],
  near_over: List<Swath> = [],
}

// `roundness` is 0 on the solid and 1 on the ball, and `grown` is how much of each strip there is.
pub data Appearance { turn: Turn, roundness: F64 = 1.0, grown: F64 = 1.0 }

pub fn Slice.middle(self) -> Point { @left.mix(@right, 0.5) }

pub fn Swath.outline(self) -> List<Point> {
  @slices.map(slice => slice.right) + @slices.reversed().map(slice => slice.left)
}

pub fn Scene.new(shown: [Band], appearance: Appearance) -> Scene {
  var scene = Scene {}
  for band in shown {
    slices = slices_of(band, appearance)
    var start = 0
    for end in 1..slices.size {
      is_near = shows_outside(slices[end - 1], slices[end])
      if end + 1 < slices.size and shows_outside(slices[end], slices[end + 1]) == is_near {
        continue
      }

      scene.add(band, is_near, slices[start..end + 1])
      start = end
    }
  }

  scene
}

// On the solid, a strip is on the near side wherever the surface under it shows. A band that's
// wholly out of sight is left out.
pub fn Scene.on_solid(shown: [Band], appearance: Appearance, sight: Sight) -> Scene {
  var scene = Scene {}
  for band in shown {
    (before, edge, after) = band.edges
    (behind, ahead) = (sight.over_strip(edge, before), sight.over_strip(edge, after))
    if behind is none and ahead is none { continue }
    slices = slices_of(band, appearance)
    if slices.size < 2 { continue }
    fold = band.stations.size / 2
    if behind == ahead or slices.size <= fold + 1 {
      scene.add(band, behind is not none, slices, ridges: behind else [])
    } else {
      scene.add(band, behind is not none, slices[..fold + 1], ridges: behind else [])
      scene.add(band, ahead is not none, slices[fold..], ridges: ahead else [])
    }
  }

  scene
}

fn Scene.add(
  edit self,
  band: Band,
  is_near: Bool,
  slices: [Slice],
  take ridges: List<Outline> = [],
) {
  swath = Swath { strip: band.strip, slices, ridges }
  match (is_near, band.level) {
    (false, :over) => @far_over.push(swath)
    (false, :under) => @far_under.push(swath)
    (true, :under) => @near_under.push(swath)
    (true, :over) => @near_over.push(swath)
  }
}

fn slices_of(band: Band, appearance: Appearance) -> List<Slice> {
  var slices = List<Slice>()
  for station in band.stations {
    if station.along > appearance.grown { break }
    rung = station.flat.mix(station.round, appearance.roundness)
    relief = 0.09 * station.height * appearance.roundness
    slices.push(Slice {
      left: camera.project(appearance.turn.rotate(rung.left)),
      right: camera.project(appearance.turn.rotate(rung.right)),
      light: (0.42 + 0.6 * camera.light_on(appearance.turn.rotate(rung.normal))) * (0.97 + relief),
      height: station.height,
    })
  }

  slices
}

fn shows_outside(from: Slice, to: Slice) -> Bool {
  camera.faces_eye([from.right, to.right, to.left, from.left])
}
