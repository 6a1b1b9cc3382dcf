import random
import test_tabs { BrowserTab, TestColor, css }
import vectors { vec2 }
import ../picture/camera { Point, Turn }
import ../rules/ball { Ball }
import ../rules/solid
import ../rules/sphere { Vector }
import ../support/balls { ball_of }
import ../support/page { canvas_side, open_still, pressed_buttons }
import ../support/rays { Target }
import ./ball_canvas { radius }

with test_tabs

fn open_solid(code: Str) -> BrowserTab {
  tab = open_still("/?ball={code}")
  tab.click("Solid")
  tab
}

// A face is a dull brown, which no strip or edge is.
fn is_bare(color: TestColor) -> Bool {
  color.a == 255 and 140 > color.r > color.g > color.b and 0.5 < F64(color.b) / F64(color.r) < 0.7
}

test "a strip that's behind a ridge doesn't show through the face in front" {
  tab = open_solid("tetrahedron-fan-fan.120.10000")
  side = canvas_side(tab)
  expect is_bare(tab.color_at(css("#ball"), 0.297 * side, 0.735 * side))
}

// The solid as it should look. A strip and its shadow stay within `reach` of its center line.
data Model { ball: Ball, target: Target, turn: Turn, reach: F64 }

fn Model.project(self, spot: Vector) -> Point { camera.project(@turn.rotate(spot)) }

fn Model.face_at(self, point: Point) -> Size? { @target.hits(@turn, point).first()?.face }

fn Model.strips_on(self, face: Size) -> List<(Vector, Vector)> {
  solid.sides(@ball.openings[face]).map(((a, b)) => (@ball.midpoint(a), @ball.midpoint(b)))
}

// These are some two pixels away, which is as far as a line's blur goes.
fn around(point: Point) -> List<Point> {
  List.filled_by(8, i => point + vec2((0.8 * F64(i)).cos(), (0.8 * F64(i)).sin()) * 0.008)
}

// Returns the nearest face at a point, unless an edge or a strip that shows is close by.
fn Model.bare_face_at(self, point: Point) -> Size? {
  face = try @face_at(point)
  if around(point).any(other => @face_at(other) != face) { return none }
  for owner in 0..@ball.solid.faces.size {
    for (from, to) in @strips_on(owner) {
      (a, b) = (@project(from), @project(to))
      share = ((point - a).dot(b - a) / (b - a).length_squared()).clamp(0.0, 1.0)
      gap = (a.mix(b, share) - point).length()
      if owner == face and gap < @reach { return none }

      // A strip that's seen close beside an edge spills over it.
      if gap < @reach / 2.0 and @target.shows(@turn, from.mix(to, share)) { return none }
    }
  }

  // A strip's corners stick out a little where it folds over an edge.
  for crossing in 1..=@ball.crossing_count() {
    spot = @ball.midpoint(crossing)
    if (@project(spot) - point).length() < @reach and @target.shows(@turn, spot) { return none }
  }

  face
}

fn Model.is_in_plain_sight(self, spot: Vector) -> Bool {
  @target.shows(@turn, spot) and around(@project(spot)).all(point => {
    @target.hits(@turn, point).first() is some(hit) and (hit.spot - spot).length() < 0.02
  })
}

// The first 42 presses go right round across, and the next 42 go up.
fn Model.roll(edit self, tab: BrowserTab, press: Int) {
  (key, right, down) = if press < 42 { ("right", key_roll, 0.0) } else { ("up", 0.0, -key_roll) }
  tab.press_in(css("#ball"), key)
  @turn = camera.rolled(@turn, right, down)
}

fn Model.expect_face(self, face: Size, color: TestColor) {
  light = camera.light_on(@turn.rotate(@ball.solid.center(@ball.solid.faces[face])))
  expect is_bare(color)
  expect (F64(color.r + color.b) / 510.0).is_near(0.14 + 0.3 * light * light, 0.004)
}

test "however a solid is turned, a point shows the nearest face, or an edge or a strip on it" {
  set_time_limit(300s)

  // The second has faces that aren't flat.
  (code, reach) =
    each(("tetrahedron-fan-fan.120.10000", 0.06), ("tetrahedron-trim-swirl.120.5000", 0.04))
  tab = open_solid(code)
  side = canvas_side(tab)
  ball = ball_of(code)
  var model = Model { target: Target(ball.solid), ball, turn: camera.first_turn(), reach }
  var lines =
    ball.solid.edges().ends.map(((a, b)) => (ball.solid.corners[a], ball.solid.corners[b]))
  for face in 0..ball.solid.faces.size { lines += model.strips_on(face) }

  var rng = random.new(1), bare_count = 0, line_count = 0
  for press in 0..84 {
    model.roll(tab, press)

    // Each of these points has an edge or a strip at it, which may be hidden.
    for _ in 0..40 {
      (from, to) = lines[rng.below(lines.size)]
      spot = from.mix(to, rng.float())
      point = model.project(spot)
      (x, y) = (side * (0.5 + radius * point.x), side * (0.5 + radius * point.y))
      if model.is_in_plain_sight(spot) {
        color = tab.color_at(css("#ball"), x, y)
        expect color.a > 200 and not is_bare(color)
        line_count += 1
      } else if model.bare_face_at(point) is some(face) {
        model.expect_face(face, tab.color_at(css("#ball"), x, y))
        bare_count += 1
      }
    }
  }

  expect bare_count > 400 and line_count > 400
}

test "in the guide, a crossing that's behind a ridge has no number, and can't be clicked" {
  set_time_limit(120s)
  tab = open_solid("octahedron-fan-fan.120.3000")
  for label in ["Weave", "Show the later strips too"] { tab.click(label) }
  start = pressed_buttons(tab)
  side = canvas_side(tab)
  ball = ball_of("octahedron-fan-fan")
  turn = camera.facing(camera.first_turn(), ball.location(1))
  var model = Model { target: Target(ball.solid), ball, turn, reach: 0.03 }, hidden_count = 0
  for press in 0..84 {
    model.roll(tab, press)

    // Crossing 1 is the pressed one, which keeps its number.
    for crossing in 2..=ball.crossing_count() {
      if model.turn.rotate(ball.midpoint(crossing)).z < 0.42 { continue }
      point = model.project(ball.midpoint(crossing))
      face = model.bare_face_at(point) else continue
      (x, y) = (side * (0.5 + radius * point.x), side * (0.5 + radius * point.y))
      model.expect_face(face, tab.color_at(css("#ball"), x, y))
      tab.point_at(css("#ball"), x, y)
      tab.pointer_down()
      tab.pointer_up()
      expect tab.texts(css(".panel h2"))[0] == "Strip A 1 of 4"
      expect pressed_buttons(tab) == start
      hidden_count += 1
    }
  }

  expect hidden_count > 5
}
