// How far a person has got with weaving a real ball.
import storage
import ../rules/link
import ../rules/place { Place }
import ../rules/tracing { Pass }
import ./studio
import ./viewer

// Each recipe's place has a key of its own, so that saving or spoiling one leaves the others alone.
const key_prefix = "place/"

var saved = read_saved()
live other_tabs = storage.watch(key_prefix, on.outside_change: @saved = read_saved())

// The places that the browser wouldn't store last until a reload.
var unsaved = Map<Text, Text>()

pub var shows_later_strips = false

live key = "{key_prefix}{link.write_recipe(studio.recipe)}"

pub live current =
  Place.resume(studio.woven.weave, @unsaved.get(@key) else @saved.get(@key) else "")

pub live strip = @current.strip
pub live crossing = @current.pass.crossing
pub live passes = studio.woven.weave.strips[@strip]

fn read_saved() -> Map<Text, Text> {
  names = Storage.keys(:local).filter(name => name.starts_with(key_prefix))
  Map.of(names, name => (name, Storage.get(:local, name) else ""))
}

pub fn show_later_strips(is_on: Bool) { @shows_later_strips = is_on }

pub fn choose_strip(index: Int) {
  chosen = studio.woven.weave.strips.get(index) else return
  go_to(Place { strip: index, pass: chosen[0] })
}

pub fn choose_pass(pass: Pass) { go_to(Place { strip: @strip, pass }) }

pub fn choose_number(number: Int) {
  if place.pass_numbered(@passes, @current.pass, number) is some(pass) { choose_pass(pass) }
}

fn go_to(next: Place) {
  text = next.written()
  if Storage.set(:local, @key, text) {
    @saved[@key] = text
    _ = @unsaved.swap_remove(@key)
  } else {
    @unsaved[@key] = text
  }

  face_crossing()
}

pub fn face_crossing() { viewer.face(studio.woven.location(@crossing)) }
