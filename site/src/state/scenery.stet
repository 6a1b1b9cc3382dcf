// What the stage shows of the ball. While it `is_guiding`, that picks out the strip that's being
// woven, and numbers it.
import colors { Color }
import ../picture/bands
import ../picture/numbering { Label }
import ../picture/paint
import ../picture/scene { Scene }
import ../picture/sight { Sight }
import ../picture/surface { Surface }
import ../rules/marks
import ./guide
import ./studio
import ./viewer

live strip_angle = marks.on_sphere(studio.strip_width, studio.chosen.diameter)
live all_bands = bands.of_ball(studio.woven, @strip_angle)
live solid_surface = Frozen.of(Surface(studio.woven.solid))

live guide_tints = List.filled_by(studio.tints.size, strip => if strip == guide.strip {
  studio.tints[strip]
} else {
  paint.dimmed(studio.tints[strip])
})

pub fn tints(is_guiding: Bool) -> List<Color> {
  if is_guiding { @guide_tints } else { studio.tints }
}

// Returns what shows of the solid, or none once it has faded away.
pub fn current_sight() -> Sight? {
  if viewer.appearance.roundness < 1.0 {
    Sight(@solid_surface, viewer.appearance.turn)
  } else {
    none
  }
}

pub fn current_scene(is_guiding: Bool, sight: Sight?) -> Scene {
  shows_all = not is_guiding or guide.shows_later_strips
  shown = @all_bands[..@all_bands.partition_point(band => shows_all or band.strip <= guide.strip)]
  if viewer.appearance.roundness == 0.0 and sight is some(in_sight) {
    Scene.on_solid(shown, viewer.appearance, in_sight)
  } else {
    Scene(shown, viewer.appearance)
  }
}

pub fn current_labels(radius: F64, sight: Sight?) -> List<Label> {
  // A number on the face in front of its crossing would mark a crossing that isn't there.
  passes = guide.passes.filter(pass => {
    in_sight = sight else return true
    pass.crossing == guide.crossing or in_sight.shows_midpoint(studio.woven.edge(pass.crossing))
  })

  numbering.of_strip(studio.woven, passes, guide.crossing, viewer.appearance, radius)
}
