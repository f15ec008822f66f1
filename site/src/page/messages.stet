// The two messages that pop up. They lie over the floor, where they hide no card or control, and
// keep off the poster's table.
import browser
import widgets/toasts
import ../scene/poster
import ./readouts { minutes_and_seconds }
import ./state
import ./viewpoint { Viewpoint }

// Tells the viewer of each poster as it's finished.
task announce {
  run while state.shop.job.is_done()

  job = state.shop.job
  verdict = if job.sheet.smeared == 0 {
    "without a smear"
  } else {
    "with {job.sheet.smeared.with_noun("smeared tile", "smeared tiles")}"
  }

  spoiled = job.ledger.bin.size
  waste = if spoiled == 0 { "" } else { " {spoiled.with_noun("tile was", "tiles were")} spoiled." }
  toasts.show(
    "{job.species().label} printed in {minutes_and_seconds(job.seconds())}, {verdict}.{waste}",
    kind: :success,
    duration: 10s,
  )
}

pub fn say_belt_is_full() { toasts.show("A belt takes two dryers at most.") }

// The part of the page that they may have, in CSS pixels. `scrolled` is how far its top is above
// the window's. A square with this `side` is as large as what shows of it without scrolling.
data Room { top: F64, width: F64, height: F64, scrolled: F64, side: F64 }

var room = Room { top: 0.0, width: 320.0, height: 320.0, scrolled: 0.0, side: 320.0 }

pub fn update(canvas: HTMLCanvasElement) {
  // They stay where they are as the viewer zooms.
  whole = Viewpoint { width: state.viewpoint.width, height: state.viewpoint.height }
  sheet = whole.poster().grown(poster.margin)
  (top, width) = if whole.is_tall() {
    (whole.place_of(sheet.top_left + sheet.size).1, whole.width)
  } else {
    (0.0, whole.place_of(sheet.top_left).0)
  }

  in_window = canvas.get_bounding_client_rect().top + top
  (on_page, height) = (in_window + window.scroll_y, whole.height - top)
  showing = (F64(window.inner_height) - on_page).clamp(0.0, height)
  @room = Room {
    top: on_page,
    width,
    height,
    scrolled: max(-in_window, 0.0),
    side: (width * showing).sqrt(),
  }
}

pub view Messages() {
  <toasts.ToastList
    style.--room-top="{@room.top}px"
    style.--room-width="{@room.width}px"
    style.--room-height="{@room.height}px"
    style.--room-side="{@room.side}px"
    style.--scrolled="{@room.scrolled}px"
  />
}
