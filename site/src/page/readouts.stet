// What the page's heading says about the shop.
import ../shop/tiling
import ./state

pub view Title() {
  <hgroup>
    <h1>"Four Inks, One Parrot"</h1>
    <p class="wide-only">
      "Drag a knob to reroute a belt. Click a belt to add a dryer. Scroll to see the dots."
    </p>
  </hgroup>
}

pub view Figures() {
  <dl class="figures">
    <Figure label="Printed">
      "{state.shop.job.sheet.pasted.with_commas()} of {tiling.cell_count.with_commas()}"
    </Figure>
    <Figure label="Smeared">{state.shop.job.sheet.smeared.with_commas()}</Figure>
    <Figure label="Tiles a second">"{state.shop.tiles_per_second()}"</Figure>
    <Figure label="Time">{minutes_and_seconds(state.shop.job.seconds())}</Figure>
  </dl>
}

view Figure(label: Str, children: view()) {
  <div><dt>{label}</dt><dd>children()</dd></div>
}

pub fn minutes_and_seconds(seconds: Int) -> Text { "{seconds / 60}:{(seconds % 60).zero_pad(2)}" }
