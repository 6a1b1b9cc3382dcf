// The paper that's chosen, and the sheets that the design makes on it.
import storage
import ../rules/paper { Paper }
import ../rules/pattern
import ./studio

live saved_paper = storage.slot("paper", "a4")
pub live paper_size = Paper.from_name(@saved_paper.value) else Paper.a4

// Without color, the strips are outlines for colored paper, so each color needs its own sheets.
pub var is_in_color = true

live stocks = studio.color_choices.map(choice => if @is_in_color { 0 } else { choice })

pub live pieces = pattern.cut_ball(studio.woven, studio.chosen.diameter, @paper_size)
pub live sheets = pattern.deal(@pieces, @paper_size, studio.strip_width, @stocks)

pub fn choose_paper(size: Paper) { @saved_paper.set(size.name) }
pub fn print_in_color(is_on: Bool) { @is_in_color = is_on }
