// These tests look in the picture for each kind of thing that a viewer watches.
import shading { vec2 }
import test_tabs { open_tab, wait }
import ./looking { hue, visit }
import ./shop/plan

with test_tabs

test "a browser with no GPU is told so" {
  expect open_tab("/").is_visible("This page needs WebGPU.")
}

test "the macaw's face is printed first, and has been cut out of the original" {
  page = visit()
  expect hue(page.poster_at(33, 20.6)) == :dark  // Its pupil.
  expect hue(page.poster_at(38, 18)) == :red     // Its crown.
  expect hue(page.poster_at(30, 48)) == :pale    // Its breast, which is only sketched.

  expect hue(page.color_at(plan.original.top_left + vec2(38, 18) * 0.26)) == :dark
  expect hue(page.color_at(plan.original.top_left + vec2(32, 50) * 0.26)) == :red
}

test "the poster grows as time passes, and outlasts the loss of the GPU" {
  set_time_limit(120s)
  page = visit(is_paused: false)
  expect hue(page.poster_at(44, 14)) == :pale
  page.draw(after: 20s)
  expect hue(page.poster_at(44, 14)) == :yellow

  // The artwork is painted again when the GPU is back, so drawing has to be on by then.
  page.tab.lose_gpu(missing_for: 1s)
  page.tab.set_gpu_drawing(true)
  wait(2.3s)
  expect hue(page.poster_at(44, 14)) == :yellow
}
