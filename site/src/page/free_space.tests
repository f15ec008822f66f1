const canvas = Rect { left: 0, top: 0, right: 40, bottom: 30 }

fn rect(left: Int, top: Int, width: Int, height: Int) -> Rect {
  Rect { left, top, right: left + width, bottom: top + height }
}

test "a sign stays where it's wanted, or else moves in from the edge or off another" {
  var space = FreeSpace(canvas, [])
  expect space.place(rect(10, 10, 20, 5), 0) == rect(10, 10, 20, 5)
  expect space.place(rect(-3, 22, 10, 5), 4) is none
  expect space.place(rect(-3, 22, 10, 5), 5) == rect(2, 22, 10, 5)
  expect space.place(rect(12, 8, 10, 5), 9) == rect(12, 3, 10, 5)
}

type Small = Int where 0 <= it <= 24
data Wish { left: Small, top: Small, width: Small, height: Small, reach: Small }

test "a sign moves no farther than it must, and is refused only for want of room" (
  wishes: [Wish; 6],
) {
  var space = FreeSpace(canvas, [rect(15, 12, 6, 4)])
  for wish in wishes {
    wanted = rect(wish.left * 2 - 8, wish.top * 2 - 8, wish.width + 1, wish.height / 2 + 1)
    var distances = List<Int>()
    for across in -24..=24 {
      for down in -24..=24 {
        is_free = space.is_free(wanted.moved(across, down).grown(gap))
        if is_free { distances.push(across.abs() + down.abs()) }
      }
    }

    placed = space.place(wanted, wish.reach)
    expect placed.map(sign => (sign.left - wanted.left).abs() + (sign.top - wanted.top).abs())
      == distances.filter(distance => distance <= wish.reach).min()
  }
}
