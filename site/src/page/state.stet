// The shop that the page shows, the clock that runs it, and the changes that a viewer can make.
import browser
import graphics
import shading { Vec2, vec4 }
import extra/gestures { Motion }
import ../art/separation
import ../rules/pieces { Ink }
import ../rules/press { fewest_bays, most_bays }
import ../rules/trip { BeltPlace, ticks_per_second }
import ../scene/lens { Lens }
import ../shop/handles { Handle, Outcome }
import ../shop/layouts { Layout }
import ../shop/shop { Shop }
import ../shop/tiling { Cell }
import ./viewpoint { Viewpoint }

pub table Speed | factor: Int {
  usual         | 1
  brisk         | 3
  rushed        | 10
}

pub var speed = Speed.usual
pub var shop = Shop.opened()
pub var viewpoint = Viewpoint {}

// The inks that the viewer has hidden from the posters. They're still printed.
pub var hidden: List<Ink> = []

// For someone who has asked for less motion, the shop starts out paused.
pub var is_paused = Window.matches_media("(prefers-reduced-motion: reduce)")

// Ticks are all the same length, and this is the part of one that's left over from the last frame.
// A frame is about one tick long at 60 Hz, and half of one at 120 Hz. So from 0 or 0.5, this would
// keep landing right by 1, and the least jitter would hold a tick over to the next frame, which
// looks like a stutter. A quarter is as far as it can start from both.
var unspent = 0.25

// A hidden tab gets no frames, so a long gap between two is cut short.
pub fn pass_time(milliseconds: F64) {
  seconds = min(milliseconds, 100.0) / 1000.0
  @shop.settle(F32(seconds))
  if @is_paused { return }
  @unspent += seconds * F64(ticks_per_second * @speed.factor)
  while @unspent >= 1.0 {
    @shop.tick()
    @unspent -= 1.0
  }
}

// Fits the viewpoint to the canvas, whose size may have changed.
pub fn focus_on(canvas: HTMLCanvasElement) -> Lens {
  graphics.resize_to_display(canvas)
  @viewpoint.width = F64(max(canvas.client_width, 1))
  @viewpoint.height = F64(max(canvas.client_height, 1))
  camera = @viewpoint.camera()
  pixel = camera.size.x / F32(max(canvas.width, 1))
  var plates = vec4(1, 1, 1, 1)
  for ink in @hidden { plates -= separation.only(ink) }
  Lens { camera, pixel, plates, time: @shop.seconds(), poster: @viewpoint.poster() }
}

pub fn toggle_pause() { @is_paused = not @is_paused }

pub fn set_speed(chosen: Speed) { (@speed, @is_paused) = (chosen, false) }

pub fn resize_rack(size: Int) { @shop.resize_rack(size.clamp(fewest_bays, most_bays)) }

pub fn lay_belts(layout: Layout) { @shop.lay_belts(layout, seed: Random.below(1_000_000)) }

pub fn add_dryer(ink: Ink, place: BeltPlace) { _ = @shop.belt(ink).add_dryer(place) }

pub fn remove_dryer(ink: Ink, dryer: Int) { @shop.belt(ink).remove_dryer(dryer) }

pub fn drag(handle: Handle, to: Vec2, step: Vec2) { handle.drag(edit @shop, to, step) }

pub fn tap(handle: Handle) -> Outcome { handle.tap(edit @shop) }

pub fn pull_all() { @shop.pull_all() }

pub fn pull_patch(start: Cell) { @shop.pull_patch(start) }

pub fn set_auto_pull(is_on: Bool) { @shop.set_auto_pull(is_on) }

pub fn look(motion: Motion) { @viewpoint.follow(motion) }

// Zooms about the middle of the canvas.
pub fn zoom(scale: F64) {
  look(Motion { x: @viewpoint.width / 2.0, y: @viewpoint.height / 2.0, scale })
}

pub fn set_parrot_loose(is_loose: Bool) { @shop.parrot.set_loose(is_loose) }

pub fn toggle_plate(ink: Ink) {
  if @hidden.has(ink) { @hidden.retain(other => other != ink) } else { @hidden.push(ink) }
}
