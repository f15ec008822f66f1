// The shop that the page shows, and the clock that runs it.
import browser
import graphics
import ../rules/trip { ticks_per_second }
import ../scene/lens { Lens }
import ../shop/shop { Shop }
import ./viewpoint { Viewpoint }

pub var shop = Shop.opened()
pub var viewpoint = Viewpoint {}

// For someone who has asked for less motion, the shop starts out paused.
pub var is_paused = Window.matches_media("(prefers-reduced-motion: reduce)")

// Ticks are all the same length, and this is the part of one that's left over from the last frame.
var unspent = 0.25

// A hidden tab gets no frames, so a long gap between two is cut short.
pub fn pass_time(milliseconds: F64) {
  if @is_paused { return }
  @unspent += min(milliseconds, 100.0) / 1000.0 * F64(ticks_per_second)
  while @unspent >= 1.0 {
    @shop.tick()
    @unspent -= 1.0
  }
}

// Fits the viewpoint to the canvas, whose size may have changed.
pub fn focus_on(canvas: HTMLCanvasElement) -> Lens {
  graphics.resize_to_display(canvas)
  @viewpoint.width = F64(max(canvas.client_width, 1))
  @viewpoint.height = F64(max(canvas.client_height, 1))
  camera = @viewpoint.camera()
  pixel = camera.size.x / F32(max(canvas.width, 1))
  Lens { camera, pixel, time: @shop.seconds(), poster: @viewpoint.poster() }
}
