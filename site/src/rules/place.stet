// A place in the guide, and the text that it's remembered as.
import ./tracing { Pass }
import ./weave { Weave }

// `strip` counts from 0, and `crossing` is the printed number.
pub data Place { strip: Size, crossing: Int }

// An example is "3.17", for crossing 17 of strip D.
pub fn Place.written(self) -> Text { "{@strip}.{@crossing}" }

pub fn Place.is_at(self, pass: Pass) -> Bool { pass.crossing == @crossing }

fn parse(text: Str) -> Place? {
  (strip, some(crossing)) = text.cut('.') else return none
  Place { strip: try Size.of(try strip.to_int()), crossing: try crossing.to_int() }
}

spec fn has_place(woven: Weave, place: Place) -> Bool {
  place.strip < woven.strips.size
    and any pass in woven.strips[place.strip] { pass.crossing == place.crossing }
}

// Returns where the guide opens, given any text that a browser may hold.
pub fn Place.resume(woven: Weave, remembered: Str) -> Place {
  claim has_place(woven, result)

  // The guide has a button for each of the strip's passes, and exactly one is pressed.
  claim woven.strips[result.strip].count(pass => result.is_at(pass)) == 1
  claim result == parse(remembered)
    or (result.strip == 0 and result.crossing == woven.strips[0][0].crossing)

  if parse(remembered) is some(place)
      and woven.strips.get(place.strip) is some(strip)
      and strip.any(pass => pass.crossing == place.crossing) {
    return place
  }

  Place { strip: 0, crossing: woven.strips[0][0].crossing }
}

// Nobody loses a place that their ball has.
pub proof fn resumes_where_it_was_left(woven: Weave, place: Place) {
  require has_place(woven, place)
  claim Place.resume(woven, place.written()) == place
}
