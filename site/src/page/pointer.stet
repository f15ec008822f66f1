// Turns the pointer's events into drags and taps on the shop, or else into panning and zooming.
import extra/gestures { Motion, Pointers, Taps }
import widgets/toasts
import ../shop/handles { Handle }
import ./state

var pointers = Pointers()
var taps = Taps()

// What the pointer is holding, or else what it's over.
pub var handle: Handle? = none

fn handle_under(event: PointerEvent) -> Handle? {
  point = state.viewpoint.point_under(event.x, event.y)
  slack = (state.viewpoint.point_under(event.x + 10.0, event.y) - point).length()
  handles.find(state.shop, point, if event.touch { slack } else { 0 })
}

pub fn press(event: PointerEvent) {
  if event.button != 0 { return }
  @pointers.press(event)

  // A second finger turns a drag into a pinch.
  @handle = if @pointers.count() == 1 { handle_under(event) } else { none }
}

pub fn move(event: PointerEvent) {
  if @pointers.count() == 0 {
    @handle = handle_under(event)
    return
  }

  motion = @pointers.move(event) else return
  if @handle is some(held) { drag(held, motion) } else { state.look(motion) }
}

fn drag(held: Handle, motion: Motion) {
  to = state.viewpoint.point_under(motion.x, motion.y)
  from = state.viewpoint.point_under(motion.x - motion.dx, motion.y - motion.dy)
  state.drag(held, to, to - from)
}

pub fn lift(event: PointerEvent) {
  // The second half of a double click would land on whatever the first had uncovered.
  is_tap = @pointers.lift(event) and not @taps.is_double(event)
  if is_tap and @handle is some(held) and not state.tap(held) {
    toasts.show("A belt takes two dryers at most.")
  }

  @handle = if event.touch or @pointers.count() > 0 { none } else { handle_under(event) }
}

pub fn cancel(event: PointerEvent) {
  @pointers.cancel(event)
  @handle = none
}

pub fn leave() {
  if @pointers.count() == 0 { @handle = none }
}

pub fn turn_wheel(event: PointerEvent) {
  event.prevent_default()
  state.look(gestures.wheel(event, always_zooms: true))
}

pub live cursor: Literal = match @handle {
  none => "default"
  some(:roller(_, _)) => "grab"
  some(:dryer(_, _) | :parrot) => "pointer"
  some(:belt(ink, place, _)) if state.shop.belt(ink).place_for_dryer(place) is none => "grab"
  some(:belt(_, _, _)) => "copy"
  some(:rack_grip) => "ns-resize"
}
