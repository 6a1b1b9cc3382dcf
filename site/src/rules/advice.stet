// What a person should know before they cut out a ball.
import ./ball { Ball }
import ./design { narrowest }
import ./marks { Diameter, largest, smallest }
import ./paper { Paper }
import ./pattern
import ./width

pub table Ease | label: Str        | reason: Str {
  smooth       | "Weaves smoothly" | "The strips run nearly straight, so paper lies flat."
  stiff        | "Needs coaxing"   | "The strips curve sideways a little. Narrow ones will buckle less."
  twisty       | "Hard in paper"   | "The strips curve sharply, so straight ones will twist and the ball won't stay round."
}

// The limits are a judgment, and haven't been measured on real paper.
pub fn ease(ball: Ball) -> Ease {
  degrees = ball.sharpest_bend().to_degrees()
  if degrees < 20.0 { :smooth } else if degrees < 35.0 { :stiff } else { :twisty }
}

// Returns the smallest size at which the strips can be wide enough to cut and read.
pub fn workable_diameter(ball: Ball) -> Diameter? {
  tightest = try ball.opening_widths().min()
  for diameter in smallest..=largest {
    if width.cap([marks.on_ball(tightest, diameter)]) >= narrowest { return diameter }
  }

  none
}

// Returns the largest size at which the ball can be printed on this paper.
pub fn printable_diameter(ball: Ball, paper: Paper) -> Diameter? {
  for diameter in reverse smallest..=largest {
    if pattern.can_cut(ball, diameter, paper) { return diameter }
  }

  none
}
