// Turns the pointer's events into drags and taps on the shop, or else into panning and zooming.
import extra/gestures { Motion, Pointers, Taps }
import ../shop/clicks { Pointer }
import ../shop/handles { Handle }
import ../shop/tiling { Cell }
import ./messages
import ./sign_display
import ./state

var pointers = Pointers()
var taps = Taps()

// How far a finger may miss by, in CSS pixels.
const finger_slack = 10.0

// What the pointer is holding, or else what it's over.
pub var handle: Handle? = none

// Where on the canvas a click would go to the sheet. There's no such place during a drag.
var on_sheet: (F64, F64)? = none

// The smeared tile whose patch a click would pull. The sheet can change under a still pointer.
live smear = smear_under(@on_sheet)

fn smear_under(place: (F64, F64)?) -> Cell? {
  (x, y) = try place
  cell = try state.viewpoint.cell_under(x, y)
  if state.shop.can_pull_at(cell) { cell } else { none }
}

fn aim_at(event: PointerEvent) {
  point = state.viewpoint.point_under(event.x, event.y)
  slack = (state.viewpoint.point_under(event.x + finger_slack, event.y) - point).length()
  pointer: Pointer = if event.touch { :finger(slack) } else { :mouse }
  is_on_sign = sign_display.is_on_parrots_sign(event.x, event.y)
  match clicks.target_at(state.shop, point, pointer, is_on_parrots_sign: is_on_sign) {
    :handle(found) => (@handle, @on_sheet) = (found, none)
    :sheet => (@handle, @on_sheet) = (none, (event.x, event.y))
  }
}

fn let_go() { (@handle, @on_sheet) = (none, none) }

pub fn press(event: PointerEvent) {
  if event.button != 0 { return }
  @pointers.press(event)

  // A second finger turns a drag into a pinch.
  if @pointers.count() == 1 { aim_at(event) } else { let_go() }
}

pub fn move(event: PointerEvent) {
  if @pointers.count() == 0 {
    aim_at(event)
    return
  }

  motion = @pointers.move(event) else return
  @on_sheet = none
  if @handle is some(held) { drag(held, motion) } else { state.look(motion) }
}

fn drag(held: Handle, motion: Motion) {
  to = state.viewpoint.point_under(motion.x, motion.y)
  from = state.viewpoint.point_under(motion.x - motion.dx, motion.y - motion.dy)
  state.drag(held, to, to - from)
}

pub fn lift(event: PointerEvent) {
  // The second half of a double click would land on whatever the first had uncovered.
  if @pointers.lift(event) and not @taps.is_double(event) { tap() }
  if event.touch or @pointers.count() > 0 { let_go() } else { aim_at(event) }
}

fn tap() {
  if @handle is some(held) and state.tap(held) == :belt_is_full { messages.say_belt_is_full() }
  if @smear is some(cell) { state.pull_patch(cell) }
}

pub fn cancel(event: PointerEvent) {
  @pointers.cancel(event)
  let_go()
}

pub fn leave() {
  if @pointers.count() == 0 { let_go() }
}

pub fn turn_wheel(event: PointerEvent) {
  event.prevent_default()
  state.look(gestures.wheel(event, always_zooms: true))
}

pub live cursor: Literal = match @handle {
  none => if @smear is none { "default" } else { "pointer" }
  some(:knob(_, _)) => "grab"
  some(:dryer(_, _) | :parrot) => "pointer"
  some(:belt(ink, place, _)) if state.shop.belt(ink).place_for_dryer(place) is none => "grab"
  some(:belt(_, _, _)) => "copy"
  some(:rack_knob) => "ns-resize"
}
