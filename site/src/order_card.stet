// What the customer wants, how near the stone has come, and in the end what they think of it.
import browser
import ./picture/comparison
import ./rules/orders { star_marks }
import ./words
import ./workshop
import ./workshop/playback
import ./workshop/setup

pub view OrderCard() {
  live order = workshop.order
  live likeness = workshop.fit.likeness

  <section aria-label="The order">
    <hgroup>
      <h2>"The {@order.customer} wants {@order.shape.with_article}"</h2>
      <p><q>{words.request(@order)}</q></p>
    </hgroup>
    <div class="comparison">
      <Comparison/>
      <dl>
        <dt>"Likeness"</dt>
        <dd id="likeness">"{@likeness}%"</dd>
        <dt>"Weight of {@order.rock.name}"</dt>
        <dd id="weight" class.danger={workshop.kilos < @order.least_kilos}>
          "{workshop.kilos.with_commas()} kg"
        </dd>
        <dd id="least-weight">"at least {@order.least_kilos} kg wanted"</dd>
      </dl>
    </div>
    <div class="gauge">
      <div class="level" style.width="{@likeness}%"></div>
      for mark in star_marks {
        <span class.reached={@likeness >= mark} style.left="{mark}%">"★{mark}"</span>
      }
    </div>
  </section>
}

view Comparison() {
  task repaint {
    restart on workshop.fit, playback.chip_count, setup.aim.tilt

    await next_draw()
    canvas = document.element("canvas#comparison")
    pen = canvas.get_context("2d") else return
    angle = F64(setup.aim.tilt).to_radians()
    comparison.draw(pen, workshop.history.carving, playback.chip_count, workshop.fit.pattern, angle)
  }

  <canvas
    id="comparison"
    role="img"
    aria-label="The stone, with {workshop.order.shape.with_article} chalked over it"
  ></canvas>
}

pub view VerdictCard() {
  live stars = workshop.verdict.stars()

  <section class="verdict" aria-label="The verdict">
    <p class="stars" role="img" aria-label="{@stars} of 3 stars">{words.stars(@stars)}</p>
    <h2>
      match workshop.verdict {
        :too_light => "Refused: too light"
        :unlike => "Refused: not {workshop.order.shape.with_article}"
        :sold(_) => "Sold!"
      }
    </h2>
    <p><q>{words.reply(workshop.order, workshop.verdict)}</q></p>
    <div class="row">
      <button on.click={workshop.start_over()}>"Try a new block"</button>
      <button class="primary" on.click={workshop.open_next()}>"Next customer"</button>
    </div>
  </section>
}
