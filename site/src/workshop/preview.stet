// The forecast for the throw that's being set up.
import ../rules/forecast { first_landing }
import ../rules/likeness
import ../workshop
import ./setup

pub live landing = first_landing(workshop.history, setup.aim)

pub live likeness_after_landing =
  @landing?.chips.last().map(chip => likeness.fit(chip.stone_left, workshop.order.shape).likeness)

// The dressing as it would be with straw below the landing.
pub live padded_dressing = if @landing is some(landing) {
  setup.aim.dressing.with_straw_below(landing.lowest_step(), workshop.history.stock())
} else {
  setup.aim.dressing
}
