// The sheet on which the poster comes together, and the original that its tiles are cut from.
import gpu
import graphics { RenderPass, Texture }
import shading { Rgb, Rgba, Vec2, Vec4, fract, noise, smoothstep, srgb, vec2, white }
import ../art/artwork
import ../art/separation { Inks, halftone, overprint, separate }
import ../rules/pieces { Ink }
import ../rules/sheet { Mark, blank, smear_of }
import ../shop/plan { Area }
import ../shop/tiling { tile_size }
import ./lens { Lens, coat, distance_to, draw_one, lit, shadow }

pub const margin: F32 = 3.6
pub const dot_size: F32 = tile_size / 2.4
const sketch_blue = srgb(0x8cc4e8)
const pulled_lilac = srgb(0xe4b4ff)

// The inks of the picture at one of its points. `pixel` is how much of it one pixel covers.
pub fn inks_at(picture: Texture, point: Vec2, pixel: F32) -> Inks {
  blur = max(shading.log2(pixel * F32(picture.width) / artwork.size.x), 0)
  separate(picture.sample(point / artwork.size, blur).rgb())
}

// Draws a sheet of any size, whose picture fills `area`.
pub fn draw_sheet(
  edit pass: RenderPass,
  area: Area,
  picture: Texture,
  marks: gpu.Buffer<Mark>,
  lens: Lens,
) {
  scale = area.size.x / artwork.size.x
  close_up = Lens { ..lens, pixel: lens.pixel / scale }
  draw_one(edit pass, area.grown((margin + 3) * scale).quad(), on_floor => {
    point = (on_floor - area.top_left) / scale
    var paint = paper_at(point, close_up)
    if distance_to(whole_picture, point) < 0 {
      mark = marks.items()[tiling.cell_at(point)]
      color = if mark == blank {
        sketch_at(point, picture)
      } else {
        print_at(point, picture, smear_of(mark), close_up)
      }

      paint = (color * (1 - seam_at(point, close_up))).opaque()
    }

    paint
  })
}

// Tints the cells that are waiting for a reprint. `pulls` has how often each has been pulled.
pub fn draw_tint(
  edit pass: RenderPass,
  area: Area,
  marks: gpu.Buffer<Mark>,
  pulls: gpu.Buffer<u32>,
) {
  scale = area.size.x / artwork.size.x
  pass.draw_quads(
    gpu.Buffer.of([area.quad()]),
    :multiply,
    quad => quad,
    (pixel, _) => {
      cell = tiling.cell_at((pixel.position_2d() - area.top_left) / scale)
      is_waiting = marks.items()[cell] == blank and pulls.items()[cell] > 0
      (if is_waiting { pulled_lilac } else { white }).opaque()
    },
  )
}

const whole_picture = Area { top_left: Vec2.zero(), size: artwork.size }

// The margin has a printer's marks: crop lines, targets for registration, and a strip of tints.
fn paper_at(point: Vec2, lens: Lens) -> Rgba {
  sheet = whole_picture.grown(margin)
  var paint = shadow(distance_to(sheet, lit(point)))
  coat(edit paint, overprint(Inks.zero()), lens.inside(distance_to(sheet, point)))

  from_center = (point - whole_picture.center()).abs()
  beyond = from_center - artwork.size / 2
  crop = lens.line(min(beyond.x.abs(), beyond.y.abs()), 0.1)
    * lens.inside((max(beyond.x, beyond.y) - 1.8).abs() - 1.1)
  from_target = vec2(beyond.x - margin / 2, from_center.y).abs()
  cross =
    lens.line(min(from_target.x, from_target.y), 0.1) * lens.inside(from_target.length() - 1.3)
  coat(
    edit paint,
    separation.color_of(:black),
    max(crop, max(cross, lens.line(from_target.length() - 0.75, 0.1))),
  )

  strip = Area { top_left: vec2(21.5, 101), size: vec2(32, 1.6) }
  patch = ((point.x - strip.top_left.x) / 2).to_int_clamped(0, 15)
  tint = separation.only(Ink.all[patch / 4]) * (1 - F32(patch % 4) / 4)
  coat(
    edit paint,
    overprint(halftone(tint, point / dot_size, lens.pixel / dot_size)),
    lens.inside(distance_to(strip, point)),
  )
  paint
}

// Where nothing is printed yet, there's a sketch in pale blue pencil.
fn sketch_at(point: Vec2, picture: Texture) -> Rgb {
  here = picture.sample(point / artwork.size, 1).rgb()
  around = picture.sample(point / artwork.size, 2.6).rgb()
  change = here.map(shading.sqrt) - around.map(shading.sqrt)
  outline = smoothstep(0.02, 0.2, change.r.abs() + change.g.abs() + change.b.abs())
  overprint(Inks.zero()) * white.mix(sketch_blue, outline * 0.5 + smoothstep(0.5, 0, here.g) * 0.2)
}

fn print_at(point: Vec2, picture: Texture, smear: Vec4, lens: Lens) -> Rgb {
  var inks = Inks.zero()
  for k in 0..4 {
    // The press drags wet ink down the sheet in streaks, and lifts some of it off again.
    wet = smear.component(k)
    streak = noise(point * vec2(2.6, 0.3) + F32(k) * 31)
    source = point - vec2(streak - 0.5, streak * 4) * wet
    lifted = smoothstep(0.4, 0.85, noise(point * vec2(3.4, 0.5) - F32(k) * 17)) * wet * 0.7
    inks += inks_at(picture, source, lens.pixel) * separation.only(Ink.all[k]) * (1 - lifted)
  }

  overprint(halftone(inks * lens.plates, point / dot_size, lens.pixel / dot_size))
}

// The joins between tiles show only from close by.
fn seam_at(point: Vec2, lens: Lens) -> F32 {
  offset = ((point / tile_size + 0.5).map(fract) - 0.5).abs() * tile_size
  lens.line(min(offset.x, offset.y), 0.02) * smoothstep(0.12, 0.03, lens.pixel) * 0.4
}

// `cutting_ranks` has each cell's place among the first prints, and the first `cut` are cut out.
pub fn draw_original(
  edit pass: RenderPass,
  picture: Texture,
  cutting_ranks: gpu.Buffer<u32>,
  cut: u32,
  lens: Lens,
) {
  area = plan.original
  scale = area.size.x / artwork.size.x
  draw_one(edit pass, area.grown(4).quad(), on_floor => {
    point = (on_floor - area.top_left) / scale
    var paint = shadow(distance_to(area.grown(1), lit(on_floor), 1))
    coat(edit paint, srgb(0x56687a), lens.inside(distance_to(area.grown(1), on_floor, 1)))
    color = overprint(inks_at(picture, point, lens.pixel / scale))
    is_cut = cutting_ranks.items()[tiling.cell_at(point)] < cut
    coat(
      edit paint,
      if is_cut { srgb(0x101820) + color * 0.03 } else { color },
      lens.inside(distance_to(area, on_floor)),
    )
    paint
  })
}
