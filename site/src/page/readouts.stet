// What the page says about the shop, in its heading and as each poster is finished.
import widgets/toasts
import ../shop/tiling
import ./state

pub view Title() {
  <hgroup>
    <h1>"Four Inks, One Parrot"</h1>
    <p class="wide-only">
      "Drag a knob to reroute a belt. Click a belt to add a dryer. Scroll to see the dots."
    </p>
  </hgroup>
}

pub view Figures() {
  <dl class="figures">
    <Figure label="Printed">
      "{state.shop.job.sheet.pasted.with_commas()} of {tiling.cell_count.with_commas()}"
    </Figure>
    <Figure label="Smeared">{state.shop.job.sheet.smeared.with_commas()}</Figure>
    <Figure label="Tiles a second">"{state.shop.tiles_per_second()}"</Figure>
    <Figure label="Time">{minutes_and_seconds(state.shop.job.seconds())}</Figure>
  </dl>
}

view Figure(label: Str, children: view()) {
  <div><dt>{label}</dt><dd>children()</dd></div>
}

pub fn minutes_and_seconds(seconds: Int) -> Text { "{seconds / 60}:{(seconds % 60).zero_pad(2)}" }

// Tells the viewer of each poster as it's finished.
task announce {
  run while state.shop.job.is_done()

  job = state.shop.job
  verdict = if job.sheet.smeared == 0 {
    "without a smear"
  } else {
    "with {job.sheet.smeared.with_noun("smeared tile", "smeared tiles")}"
  }

  spoiled = job.ledger.bin.size
  waste = if spoiled == 0 { "" } else { " {spoiled.with_noun("tile was", "tiles were")} spoiled." }
  toasts.show(
    "{job.species().label} printed in {minutes_and_seconds(job.seconds())}, {verdict}.{waste}",
    kind: :success,
    duration: 10s,
  )
}
