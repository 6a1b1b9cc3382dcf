// A place in the guide, and the text that it's remembered as.
import ./tracing { Level, Pass }
import ./weave { Weave }

// `strip` counts from 0. A strip that crosses itself has that crossing's number twice, so only a
// pass says where on it the place is.
pub data Place { strip: Size, pass: Pass }

// An example is "3.17.over", for where strip D goes over at crossing 17.
pub fn Place.written(self) -> Text { "{@strip}.{@pass.crossing}.{@pass.level.name}" }

pub fn Place.is_at(self, pass: Pass) -> Bool { pass == @pass }

// Browsers may still hold places such as "3.17", which have no level.
data Saved { strip: Size, crossing: Int, level: Level? }

fn parse(text: Str) -> Saved? {
  (strip, some(rest)) = text.cut('.') else return none
  (crossing, name) = rest.cut('.')
  level: Level? = if name is some(word) { try Level.from_name(word) } else { none }
  Saved { strip: try Size.of(try strip.to_int()), crossing: try crossing.to_int(), level }
}

fn Saved.names(self, pass: Pass) -> Bool {
  pass.crossing == @crossing and (@level is none or @level == pass.level)
}

spec fn has_place(woven: Weave, place: Place) -> Bool {
  place.strip < woven.strips.size and woven.strips[place.strip].has(place.pass)
}

// Returns where the guide opens, given any text that a browser may hold.
pub fn Place.resume(woven: Weave, remembered: Str) -> Place {
  claim has_place(woven, result)

  // The guide has a button for each of the strip's passes, and exactly one is pressed.
  claim woven.strips[result.strip].count(pass => result.is_at(pass)) == 1
  claim (parse(remembered) is some(saved)
      and saved.strip == result.strip
      and saved.names(result.pass))
    or (result.strip == 0 and result.pass == woven.strips[0][0])

  if parse(remembered) is some(saved)
      and woven.strips.get(saved.strip) is some(strip)
      and strip.first_where(pass => saved.names(pass)) is some(pass) {
    return Place { strip: saved.strip, pass }
  }

  Place { strip: 0, pass: woven.strips[0][0] }
}

// Nobody loses a place that their ball has.
pub proof fn resumes_where_it_was_left(woven: Weave, place: Place) {
  require has_place(woven, place)
  claim Place.resume(woven, place.written()) == place

  prove parse(place.written())
    == Saved { strip: place.strip, crossing: place.pass.crossing, level: place.pass.level }
}

spec fn is_first_with_its_number(strip: [Pass], index: Int) -> Bool {
  0 <= index < strip.size
    and every earlier in 0..index { strip[earlier].crossing != strip[index].crossing }
}

pub proof fn resumes_at_the_earlier_without_a_level(woven: Weave, strip: Size, index: Size) {
  require strip < woven.strips.size and is_first_with_its_number(woven.strips[strip], index)
  claim Place.resume(woven, "{strip}.{woven.strips[strip][index].crossing}")
    == Place { strip, pass: woven.strips[strip][index] }

  crossing = woven.strips[strip][index].crossing
  prove parse("{strip}.{crossing}") == Saved { strip, crossing, level: none }
}

// Returns the pass that a number on the ball stands for, or none if the strip doesn't have it.
pub fn pass_numbered(strip: [Pass], pressed: Pass, number: Int) -> Pass? {
  claim if pressed.crossing == number { result == pressed }
  claim every index, pass in strip {
    if pressed.crossing != number
        and pass.crossing == number
        and is_first_with_its_number(strip, index) {
      result == pass
    }
  }

  if pressed.crossing == number {
    pressed
  } else {
    strip.first_where(pass => pass.crossing == number)
  }
}
