// What the page says about the shop, in its heading and on signs that stand on the floor.
import shading { Vec2, vec2 }
import widgets/toasts
import ../rules/pieces { Ink, Piece }
import ../shop/gallery
import ../shop/job { Job }
import ../shop/plan
import ../shop/tiling
import ./state

pub view Title() {
  <hgroup>
    <h1>"Four Inks, One Parrot"</h1>
    <p class="wide-only">
      "Drag a knob to reroute a belt. Click a belt to add a dryer. Scroll to see the dots."
    </p>
  </hgroup>
}

pub view Figures() {
  <dl class="figures">
    <Figure label="Printed">
      "{state.shop.job.sheet.pasted.with_commas()} of {tiling.cell_count.with_commas()}"
    </Figure>
    <Figure label="Smeared">{state.shop.job.sheet.smeared.with_commas()}</Figure>
    <Figure label="Tiles a second">"{state.shop.tiles_per_second()}"</Figure>
    <Figure label="Time">{minutes_and_seconds(state.shop.job.seconds())}</Figure>
  </dl>
}

view Figure(label: Str, children: view()) {
  <div><dt>{label}</dt><dd>children()</dd></div>
}

pub fn minutes_and_seconds(seconds: Int) -> Text { "{seconds / 60}:{(seconds % 60).zero_pad(2)}" }

pub view Signs() {
  live reserved = state.shop.job.line.press.reserved()
  live gate = if state.shop.job.line.released() == tiling.cell_count {
    "All sent"
  } else if state.shop.gate_opening > 0.5 {
    "Gate open"
  } else {
    "Gate shut"
  }

  <Sign at={plan.original.center() - vec2(0, 16.5)}>"Original"</Sign>
  <Sign at={plan.gate + vec2(-7.6, -6.4)}><span class="stacked">{@gate}</span></Sign>
  <Sign at={vec2(66, 3)}>{story_of_followed(state.shop.job)}</Sign>
  <Sign at={plan.press - vec2(0, 11)}>"Press"</Sign>
  <Sign at={plan.rack_corner + vec2(12.5, -3.4)}>
    if @reserved > state.shop.rack_size {
      "Rack: emptying to {state.shop.rack_size.with_commas()}"
    } else {
      "Rack: {@reserved.with_commas()} of {state.shop.rack_size.with_commas()}" <span class="wide-only">" reserved"</span>
    }
  </Sign>
  if state.shop.parrot.burdened() is some(ink) {
    <Sign at={state.shop.parrot.at - vec2(0, 10)}>
      <span class="squawk">"The parrot is on the {ink.name} belt. Shoo it!"</span>
    </Sign>
  }
  if state.shop.gallery.is_empty() { <Sign at={vec2(15.3, 93)}>"Finished posters"</Sign> }
  for finished in state.shop.gallery key finished.edition {
    <Sign at={gallery.hook_for(finished.edition).center() + vec2(0, 9)}>
      {minutes_and_seconds(finished.seconds)}
    </Sign>
  }
}

fn story_of_followed(job: Job) -> Text {
  tile = job.followed
  if tile == tiling.cell_count { return "" }
  name = "Tile {(tile + 1).with_commas()}"
  if tile == job.line.released() { return "{name} is at the gate" }
  missing = Ink.all.filter(ink => job.line.press.awaits(Piece { tile, ink })).map(ink => ink.name)
  match missing {
    [] => "{name} has all four pieces"
    [only] => "{name} is waiting for {only}"
    [first, second] => "{name} is waiting for {first} and {second}"
    [first, second, third] => "{name} is waiting for {first}, {second} and {third}"
    else => "{name} has a bay, and is on its way"
  }
}

// Tells the viewer of each poster as it's finished.
task announce {
  run while state.shop.job.is_done()

  job = state.shop.job
  verdict = if job.sheet.smeared == 0 {
    "without a smear"
  } else {
    "with {job.sheet.smeared.with_noun("smeared tile", "smeared tiles")}"
  }

  toasts.show(
    "{job.species().label} printed in {minutes_and_seconds(job.seconds())}, {verdict}.",
    kind: :success,
    duration: 10s,
  )
}

view Sign(at: Vec2, children: view()) {
  live place = state.viewpoint.place_of(at)

  <span class="sign" style.left="{@place.0}px" style.top="{@place.1}px">children()</span>
}
