// What surrounds the macaw on the poster: the sky, the plants, its branch and the title.
import math { pi, tau }
import shading { Rgb, Vec2, direction, mix, random, sin, smoothstep, srgb, vec2 }
import ./plumage { Plumage }
import ./shapes { Curve, Shape, curve, disc, leaf, limb }

const sun_center = vec2(36, 30)
const deep_green = srgb(0x0a4c44)
const green = srgb(0x1c9450)
const lime = srgb(0x98d040)

pub fn sky(point: Vec2, colors: Plumage) -> Rgb {
  from_sun = point - sun_center
  rays = smoothstep(-0.06, 0.06, sin(from_sun.y.atan2(from_sun.x) * 18))
  air = colors.sky.mix(colors.horizon, smoothstep(15, 110, point.y) * 0.85 + rays * 0.09)
  sun = colors.sun.mix(colors.sun * colors.sun * colors.sun, smoothstep(10, 60, point.y))
  air
    .mix(colors.horizon, smoothstep(27.1, 26.9, from_sun.length()) * 0.55)
    .mix(sun, smoothstep(24.6, 24.4, from_sun.length()))
}

// The plants that are behind the bird.
pub fn fronds() -> List<Shape> {
  frond(curve(80, 70, 66, 60, 66, 36), 9, deep_green, green)
    + frond(curve(-4, 84, 4, 58, 16, 47), 10, deep_green, green)
    + frond(curve(80, 4, 68, -2, 52, 5), 9, deep_green, green)
    + frond(curve(78, -3, 68, 8, 68, 24), 8, green, lime)
    + frond(curve(-4, 12, 3, 2, 19, 1), 8, deep_green, green)
    + frond(curve(20, 104, 24, 82, 40, 77), 11, deep_green, green)
    + frond(curve(70, 104, 76, 86, 68, 70), 10, green, lime)
    + frond(curve(-2, 98, 6, 80, 24, 77), 9, green, lime)
}

fn frond(stem: Curve, reach: F32, color: Rgb, tip_color: Rgb) -> List<Shape> {
  var shapes = stem.stroke(0.5, 0.15, color)
  for k in 0..26 {
    (t, side) = (F32(k / 2) / 12, F32(k % 2) * 2 - 1)
    heading = stem.heading(t).rotate(direction(side * mix(1.15, 0.22, t * t)))
    tip = stem.at(t) + heading * (reach * mix(1.2, 0.75, t) * mix(0.9, 1.1, random(k)))
    shapes.push(leaf(stem.at(t), tip, 1.05, color, tip_color, bend: side * -0.7))
  }

  shapes
}

pub fn branch() -> List<Shape> {
  bough = curve(-3, 66, 36, 73, 78, 62)
  bough.stroke(3, 1.8, srgb(0x38201c))
    + curve(-3, 65.2, 36, 72.3, 78, 61.5).stroke(1.9, 1, srgb(0x8c5430))
    + flower(vec2(11, 66), 6.5)
    + flower(vec2(20.5, 71.5), 4.2)
    + flower(vec2(69, 62), 4.4)
}

fn flower(center: Vec2, radius: F32) -> List<Shape> {
  var petals = List.filled_by(5, k => {
    tip = center + direction(F32(k) * tau / 5 + radius) * radius
    shapes.feather(center, tip, radius * 0.42, srgb(0xd8107c), srgb(0xff8cc0))
  })

  petals.push(disc(center, radius * 0.16, srgb(0xffe030)))
  petals
}

// The word MACAW, on a dark band.
pub fn title() -> List<Shape> {
  var shapes: List<Shape> = [limb(vec2(-9, 94), vec2(84, 94), 8, 8, srgb(0x181c28))]
  lefts: [F32; 5] = [5, 15.8, 24.8, 33.4, 41.6]
  for place, points in [letter_m(), letter_a(), letter_c(), letter_a(), letter_w()] {
    corner = vec2(lefts[place], 89.6)
    for k in 1..points.size {
      shapes.push(limb(corner + points[k - 1], corner + points[k], 0.72, 0.72, srgb(0xfff4d8)))
    }
  }

  shapes
}

// Each letter is one line, in a box that's 7 high.
fn letter_m() -> List<Vec2> {
  [vec2(0, 7), vec2(0.6, 0), vec2(4, 6), vec2(7.4, 0), vec2(8, 7)]
}

fn letter_w() -> List<Vec2> {
  [vec2(0, 0), vec2(2.4, 7), vec2(5, 1), vec2(7.6, 7), vec2(10, 0)]
}

fn letter_a() -> List<Vec2> {
  [vec2(0, 7), vec2(3.4, 0), vec2(6.8, 7), vec2(5.8, 4.95), vec2(1, 4.95)]
}

fn letter_c() -> List<Vec2> {
  List.filled_by(15, k => vec2(3.4, 3.5) + direction(pi * (0.25 + F32(k) * 1.5 / 14)) * 3.6)
}
