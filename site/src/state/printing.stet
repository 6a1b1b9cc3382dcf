// The paper and ink that are chosen, and the sheets that the design makes with them.
import router
import storage
import ../rules/link
import ../rules/paper { Ink, Paper }
import ../rules/pattern
import ./studio

// This is the paper that was last pressed, and is only for a link that names none.
live saved_paper = storage.slot("paper", "a4")

pub var paper_size = Paper.from_name(router.query("paper") else "")
  else Paper.from_name(@saved_paper.value)
  else Paper.a4

pub var ink = Ink.from_name(router.query("ink") else "") else Ink.color

live stocks = studio.color_choices.map(choice => if @ink == :color { 0 } else { choice })

pub live pieces = pattern.cut_ball(studio.woven, studio.chosen.diameter, @paper_size)
pub live sheets = pattern.deal(@pieces, @paper_size, studio.strip_width, @stocks)

// The address holds all that the sheets depend on. Back and Forward can put older choices there
// without loading the page again.
task keep_in_address {
  restart on studio.chosen,
    @paper_size,
    @ink,
    router.query("ball"),
    router.query("paper"),
    router.query("ink")

  router.replace("?ball={link.write(studio.chosen)}&paper={@paper_size.name}&ink={@ink.name}")
}

pub fn choose_paper(size: Paper) {
  @paper_size = size
  @saved_paper.set(size.name)
}

pub fn choose_ink(chosen: Ink) { @ink = chosen }
