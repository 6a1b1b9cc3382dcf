// Says why a ball has no sheets on the chosen paper, and offers a size that has.
import ../rules/advice
import ../rules/design { Design }
import ../state/printing
import ../state/studio

pub view TooLarge() {
  live fitting = advice.printable_diameter(studio.woven, printing.paper)

  <p class="alert warning too-large" role="status">
    <span>
      "This ball is too large for {printing.paper.label}: its crossings are farther apart than a piece can be long. "
      "Choose larger paper on Print, or a smaller ball. "
      if @fitting is some(diameter) {
        <button class="link" on.click={studio.change(Design { ..studio.chosen, diameter })}>
          "Shrink the ball to {diameter} mm"
        </button>
      }
    </span>
  </p>
}
