// The page's address, which gives the first choices and then follows them.
import router
import ../rules/link { Link }
import ./printing
import ./studio

pub fn read() -> Link { link.parse(name => router.query(name)) }

live wanted = link.write(studio.chosen, printing.paper, printing.ink, printing.shape)

// Back and Forward can put older choices in the address without loading the page again.
task follow_choices {
  restart on @wanted, read()

  router.replace(@wanted)
}
