// How far a person has got with weaving a real ball.
import ../rules/recipe { Recipe }
import ./studio
import ./viewer

// A place only makes sense on the ball that it was chosen on.
data Place { shape: Recipe, strip: Size = 0, crossing: Int = 1 }

var last_place: Place? = none
pub var shows_later_strips = false

live place = if @last_place is some(last) and last.shape == studio.shape {
  last
} else {
  Place { shape: studio.shape }
}

pub live strip = @place.strip
pub live crossing = @place.crossing
pub live passes = studio.woven.weave.strips[@strip]

pub fn show_later_strips(is_on: Bool) { @shows_later_strips = is_on }

pub fn choose_strip(index: Int) {
  chosen = studio.woven.weave.strips.get(index) else return
  @last_place = Place { shape: studio.shape, strip: index }
  choose_crossing(chosen[0].crossing)
}

pub fn choose_crossing(number: Int) {
  @last_place = Place { ..@place, crossing: number }
  viewer.face(studio.woven.place(number))
}
