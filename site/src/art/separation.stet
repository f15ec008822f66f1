// Splits a color into four inks, and puts it together again as a halftone print.
import math { pi }
import shading {
  Rgb, Vec2, Vec4, cos, direction, mix, rgb, saturate, smoothstep, sqrt, vec4, white,
}
import ../rules/pieces { Ink }

// How much of each ink there is, from 0 to 1, in the order of `Ink.all`.
pub type Inks = Vec4

// Colors in this file are the square roots of amounts of light, which is near to how the eye and a
// printer measure them. Each ink lets this much through.
const cyan = rgb(0, 0.7, 0.95)
const magenta = rgb(0.95, 0, 0.56)
const yellow = rgb(1, 0.95, 0)
const key = rgb(0.11, 0.1, 0.12)
const paper = rgb(0.99, 0.975, 0.94)

// The three colors give the hue as brightly as they can, and black darkens it the rest of the way.
pub fn separate(light: Rgb) -> Inks {
  color = light.map(channel => sqrt(saturate(channel)))
  hue = filter(without_black(color / max(brightest(color), 0.001)))
  k = saturate((0.94 - brightest(color) / max(brightest(hue), 0.5)) / 0.84)
  without_black(color / white.mix(key, k)) + vec4(0, 0, 0, k)
}

// Cyan also absorbs some green, and magenta some blue, so less of the next ink is needed there.
fn without_black(color: Rgb) -> Inks {
  c = saturate(1 - color.r)
  m = saturate(1 - color.g / mix(1, cyan.g, c))
  y = saturate(1 - color.b / (mix(1, cyan.b, c) * mix(1, magenta.b, m)))
  vec4(c, m, y, 0)
}

fn brightest(color: Rgb) -> F32 { max(color.r, max(color.g, color.b)) }

fn filter(inks: Inks) -> Rgb {
  white.mix(cyan, inks.x) * white.mix(magenta, inks.y) * white.mix(yellow, inks.z)
    * white.mix(key, inks.w)
}

// The light that comes back from paper with these inks on it.
pub fn overprint(inks: Inks) -> Rgb {
  color = paper * filter(inks)
  color * color
}

// All of one ink, and none of the others.
pub fn only(ink: Ink) -> Inks {
  match ink {
    :cyan => vec4(1, 0, 0, 0)
    :magenta => vec4(0, 1, 0, 0)
    :yellow => vec4(0, 0, 1, 0)
    :black => vec4(0, 0, 0, 1)
  }
}

pub fn color_of(ink: Ink) -> Rgb { overprint(only(ink)) }

// Breaks the inks into dots, on screens at the four angles that printers use. `at` and `pixel`, the
// width of one, are measured in dots. Dots that are too small to draw blend into even tones.
pub fn halftone(inks: Inks, at: Vec2, pixel: F32) -> Inks {
  dots = vec4(
    dot_screen(inks.x, at, 15, pixel),
    dot_screen(inks.y, at, 75, pixel),
    dot_screen(inks.z, at, 0, pixel),
    dot_screen(inks.w, at, 45, pixel),
  )
  inks.mix(dots, smoothstep(0.36, 0.16, pixel))
}

fn dot_screen(amount: F32, at: Vec2, degrees: F32, pixel: F32) -> F32 {
  turned = at.rotate(direction(degrees * pi / 180)) * (2 * pi)
  threshold = 0.5 - (cos(turned.x) + cos(turned.y)) / 4
  blur = pixel * 0.8 + 0.004
  smoothstep(-blur, blur, mix(-blur, 1 + blur, amount) - threshold)
}
