// The macaw on the poster, seen from its left. Feathers are laid from the tail toward the head, so
// that each row covers the roots of the last.
import shading { Rgb, Vec2, direction, mix, random, smoothstep, srgb, vec2, white }
import ./plumage { Plumage }
import ./shapes { Curve, Shape, curve, disc, feather, leaf, limb }

pub const eye = vec2(33, 20.5)
const soot = srgb(0x1c1820)

pub fn tail(colors: Plumage) -> List<Shape> {
  var shapes = List<Shape>()
  for rank in [3, -3, 2, -2, 1, -1, 0] {
    side = F32(rank)
    (root, length) = (vec2(46 + side * 0.9, 60), 41 - side.abs() * 6)
    color = if rank.abs() == 3 { colors.flights } else { colors.tail }
    tip = root + direction(1.14 - side * 0.075) * length
    shapes.push(leaf(root, tip, 2.5, color, color * (1 - side.abs() * 0.2), bend: 1.5))
  }

  shapes
}

pub fn body(colors: Plumage) -> List<Shape> {
  spine = curve(35.5, 22, 37, 44, 45.5, 63)
  var shapes = List<Shape>()
  for row in reverse 0..18 {
    t = F32(row) / 18
    shapes.push(limb(spine.at(t), spine.at(t + 0.05), girth(t), girth(t + 0.05), colors.back * 0.6))
  }

  for row in reverse 0..18 {
    for column in 0..9 {
      (t, seed) = (F32(row) / 18, row * 9 + column)
      side = (F32(column) + F32(row % 2) * 0.5) / 4.25 - 1
      root = spine.at(t) - spine.heading(t).perpendicular() * (side * (girth(t) - 0.7))
      flow = spine.heading(t).rotate(direction(side * (t - 0.42) * 0.75 + random(seed) * 0.2 - 0.1))
      color = colors.breast.mix(colors.back, smoothstep(-0.3, 0.3, side))
        * mix(0.8, 1.1, random(seed + 500))
      shapes.push(feather(root, root + flow * mix(5.5, 8, t), 1.75, color * 0.8, color * 1.1))
    }
  }

  shapes
}

// The body's half width, from the head at 0 to the rump at 1.
fn girth(t: F32) -> F32 {
  9.4 + smoothstep(0.05, 0.45, t) * 3.6 - smoothstep(0.5, 1.15, t) * 8
}

// One row of the wing's feathers. `angle` is where they point, in radians clockwise from the right.
data Row { roots: Curve, count: Size = 8, length: F32, angle: F32 }

const primaries = Row { roots: curve(46, 56, 52, 56, 54, 50), count: 6, length: 27, angle: 1.22 }
const secondaries = Row { roots: curve(40, 52, 48, 55, 54.5, 47), length: 19, angle: 1.18 }
const long_coverts = Row { roots: curve(37.5, 47, 46, 52, 54, 43.5), length: 12.5, angle: 1.2 }
const short_coverts = Row { roots: curve(37, 43, 45, 47.5, 53, 40), length: 9.5, angle: 1.24 }

pub fn wing(colors: Plumage) -> List<Shape> {
  var shapes = primaries.feathers(colors.flights * 0.5, colors.flights * 0.7)
    + secondaries.feathers(colors.flights * 0.7, colors.flights * 1.3)
    + long_coverts.feathers(colors.coverts, colors.covert_tips)
    + short_coverts.feathers(colors.coverts * 0.8, colors.coverts)
  sheen = colors.back.mix(colors.coverts, 0.06) * 1.2
  for rank in 0..4 { shapes += shoulder(rank).feathers(colors.back * 0.8, sheen) }
  shapes
}

// The shoulder's rows get narrower as they go up.
fn shoulder(rank: Int) -> Row {
  (lift, inset) = (F32(rank) * 2.7, F32(rank * rank) * 0.35)
  roots = Curve {
    from: vec2(37 + inset, 39.5 - lift),
    via: vec2(44, 43.5 - lift * 1.3),
    to: vec2(52 - inset - lift * 0.35, 37 - lift * 0.8),
  }

  Row { roots, count: 8 - rank, length: 7, angle: 1.3 }
}

fn Row.feathers(self, color: Rgb, tip_color: Rgb) -> List<Shape> {
  List.filled_by(@count, k => {
    t = F32(k) / F32(@count - 1)
    length = @length * mix(0.92, 1.06, random(k + @count))
    tip = @roots.at(t) + direction(@angle + (t - 0.5) * 0.16) * length
    feather(@roots.at(t), tip, 1.8, color, tip_color, bend: @length * -0.03)
  })
}

pub fn head(colors: Plumage) -> List<Shape> {
  var shapes: List<Shape> = [disc(vec2(35, 22), 9.3, colors.back)]

  // The crown's feathers sweep back in arcs, from the forehead to the nape.
  for step in reverse 0..15 {
    for ring in 0..6 {
      (angle, radius) = (-2.5 + (F32(step) + F32(ring % 2) * 0.5) * 0.24, 8.9 - F32(ring) * 1.6)
      root = vec2(35, 22) + direction(angle) * radius
      color = colors.crown.mix(colors.back, smoothstep(1, 6, F32(step)))
        * mix(0.85, 1.15, random(step * 4 + ring))
      tip = root + direction(min(angle + 1.72, 1.4)) * 4.4
      shapes.push(feather(root, tip, 1.15, color * 0.9, color * 1.1))
    }
  }

  shapes + face(colors) + beak(colors)
}

fn face(colors: Plumage) -> List<Shape> {
  var shapes: List<Shape> = [
    limb(vec2(32, 21), vec2(30.6, 27), 4.3, 4, colors.face),
    limb(vec2(32, 21), vec2(27.5, 21), 4.2, 3, colors.face),
  ]

  // A macaw's bare cheek is crossed by lines of tiny feathers.
  for line in 0..3 {
    drop = F32(line) * 1.5
    stripe = curve(29, 22.4 + drop, 32, 24.6 + drop * 1.3, 35.4 - drop * 0.4, 22.2 + drop * 1.2)
    shapes += stripe.stroke(0.1, 0.24, colors.back * 0.6)
  }

  shapes + [
    disc(eye, 1.95, soot),
    disc(eye, 1.65, srgb(0xfcec9c)),
    disc(eye - vec2(0.1, 0), 1, soot),
    disc(eye - vec2(0.45, 0.45), 0.34, white),
  ]
}

fn beak(colors: Plumage) -> List<Shape> {
  var shapes = curve(27.4, 28.2, 25, 33, 21.6, 30.4).stroke(3.5, 1, soot)
  shapes += curve(25.2, 23, 16.4, 24, 20, 36).stroke(4.5, 0.25, soot)
  shapes += curve(25, 22.6, 16.2, 23.6, 19.7, 34.6).stroke(4, 0.12, colors.beak * 0.62)
  shapes += curve(25, 21.9, 15.8, 22.6, 19.2, 33).stroke(3.3, 0.1, colors.beak)
  shapes + curve(23.6, 19.7, 19, 20.4, 17.6, 25).stroke(0.45, 0.1, colors.beak.mix(white, 0.4))
}

pub fn feet() -> List<Shape> {
  var shapes = List<Shape>()
  for foot in [vec2(35, 66), vec2(41.5, 67)] {
    shapes.push(limb(foot + vec2(2, -4), foot, 1.6, 1.2, srgb(0x504858)))
    for toe in [vec2(-2.2, 4.6), vec2(0.6, 5.2)] { shapes += claw(foot, foot + toe) }
  }

  shapes
}

fn claw(from: Vec2, to: Vec2) -> List<Shape> {
  toe = Curve { from, via: vec2(to.x - 1.2, from.y + 1), to }
  toe.stroke(1.15, 0.6, soot) + toe.stroke(0.9, 0.35, srgb(0x9890a0))
}
