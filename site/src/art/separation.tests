import shading { black, srgb, vec2 }

test "white takes no ink, and black is solid with black" {
  expect separate(white) == Inks.zero()
  expect separate(black).w == 1
}

test "red is magenta and yellow" { expect separate(rgb(1, 0, 0)) == vec4(0, 1, 1, 0) }

test "the macaw's colors come back from the press much as they went in" {
  for hex in [0xe01e26, 0xffd21c, 0x1272d6, 0x1c9450, 0x8c5430, 0x181c28] {
    color = srgb(u32(hex))
    error = overprint(separate(color)).map(sqrt) - color.map(sqrt)
    expect max(error.r.abs(), max(error.g.abs(), error.b.abs())) < 0.1
  }
}

test "close up, half a tone is solid dots on bare paper" {
  half = vec4(0.5, 0.5, 0.5, 0.5)
  expect halftone(half, vec2(0, 0), 0.02).z == 1
  expect halftone(half, vec2(0.5, 0.5), 0.02).z == 0
  expect halftone(half, vec2(0, 0), 1) == half
}
