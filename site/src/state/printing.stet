// The choices on Print: the paper, the ink and the pieces' shape.
import storage
import ../rules/paper { Ink, Paper }
import ../rules/pieces { Shape }
import ./address

// This is the paper that was last pressed, and is only for a link that names none.
live saved_paper = storage.slot("paper", "a4")

pub var paper = address.read().paper else Paper.from_name(@saved_paper.value) else Paper.a4
pub var ink = address.read().ink
pub var shape = address.read().shape

pub fn choose_paper(chosen: Paper) {
  @paper = chosen
  @saved_paper.set(chosen.name)
}

pub fn choose_ink(chosen: Ink) { @ink = chosen }

pub fn choose_shape(chosen: Shape) { @shape = chosen }
