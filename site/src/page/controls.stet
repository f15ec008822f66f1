// The controls, most of which are on a bench below the shop. With them, the shop can be run from a
// keyboard too.
import icons { Icon }
import extra/zoomable/buttons
import ../rules/pieces { Ink }
import ../rules/press { fewest_bays, most_bays }
import ../rules/trip { most_dryers }
import ../shop/layouts { Layout }
import ../shop/plan { bays_per_row }
import ./state { Speed }
import ./viewpoint

pub view Bench() {
  <footer class="bench">
    <div class="belts">
      for ink in Ink.all { <BeltCard ink={ink}/> }
    </div>
    <label class="rack">
      <span>"Rack " <b>"{state.shop.rack_size.with_commas()} bays"</b></span>
      <input
        type="range"
        aria-label="Rack size"
        min={fewest_bays}
        max={most_bays}
        step={bays_per_row}
        value={Int(state.shop.rack_size)}
        on.input={state.resize_rack(value)}
      />
    </label>
    <div class="row" role="group" aria-label="Lay the belts">
      for layout in Layout.all {
        <button class="small" on.click={state.lay_belts(layout)}>{layout.label}</button>
      }
    </div>
    <label class="loose" data-tip="Let the parrot off its perch">
      <input
        type="checkbox"
        role="switch"
        checked={state.shop.parrot.is_loose}
        on.change={state.set_parrot_loose(checked)}
      />
      "Parrot"
    </label>
    <Clock/>
  </footer>
}

view BeltCard(ink: Ink) {
  live seconds = state.shop.delay(ink)
  live dryers = state.shop.belt(ink).dryers.size

  <div class="belt {ink.name}" role="group" aria-label="{ink.label} belt">
    <p>
      <button
        class="plain plate"
        data-tip="Hide or show this ink on the poster"
        aria-pressed={not state.hidden.has(ink)}
        on.click={state.toggle_plate(ink)}
      >
        {ink.label}
      </button>
      if state.shop.job.is_smearing(ink) { <span class="wet">"Smearing"</span> }
      <span
        class="delay"
        data-tip="Time on the belt. The slowest one sets the pace."
        class.slowest={state.shop.is_slowest(ink)}
      >
        "{@seconds.to_fixed(1)} s"
      </span>
    </p>
    <p>
      <button
        class="ghost icon small"
        aria-label="Remove a {ink.name} dryer"
        disabled={@dryers == 0}
        on.click={state.remove_dryer(ink, @dryers - 1)}
      >
        <Icon name={icons.minus}/>
      </button>
      <span class="dryers">{@dryers.with_noun("dryer", "dryers")}</span>
      <button
        class="ghost icon small"
        aria-label="Add a {ink.name} dryer"
        disabled={@dryers == most_dryers}
        on.click={state.add_dryer(ink, state.shop.belt(ink).roomiest_place())}
      >
        <Icon name={icons.plus}/>
      </button>
    </p>
  </div>
}

view Clock() {
  <div class="row">
    <button
      class="icon small"
      aria-label={if state.is_paused { "Play" } else { "Pause" }}
      on.click={state.toggle_pause()}
    >
      <Icon name={if state.is_paused { icons.play } else { icons.pause }}/>
    </button>
    <div class="segmented" role="group" aria-label="Speed">
      for speed in Speed.all {
        <button class="small" aria-pressed={state.speed == speed} on.click={state.set_speed(speed)}>
          "{speed.factor}×"
        </button>
      }
    </div>
  </div>
}

pub view AutoPull() {
  <label class="auto-pull" data-tip="Pull each smeared tile as it lands">
    <input
      type="checkbox"
      role="switch"
      checked={state.shop.auto_pull.is_on}
      on.change={state.set_auto_pull(checked)}
    />
    "Auto-pull"
  </label>
}

pub view Reprint() {
  <button
    class="primary small reprint"
    data-tip="Pull every smeared tile, and print it again"
    disabled={not state.shop.can_pull()}
    on.click={state.pull_all()}
  >
    "Reprint"
  </button>
}

pub view Magnifier() {
  live scale = state.viewpoint.zoom.scale

  <div class="magnifier">
    <buttons.Buttons
      can_zoom_in={@scale < viewpoint.closest}
      can_zoom_out={@scale > 1.0}
      on.zoom={state.zoom(value)}
    />
  </div>
}
