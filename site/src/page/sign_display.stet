// Puts the signs on the page. Only the browser knows how large its letters are, so it measures
// them.
import browser
import ./sign_placing { Placed }
import ./sign_wording { Kind }
import ./state

var placed = List<Placed>()

// The style sheet sizes the letters by the window, so these only hold for one size of canvas.
var sizes = Map<(Kind, Text), (Int, Int)>()
var measured_in = (0.0, 0.0)

pub fn update(canvas: HTMLCanvasElement) {
  room = (state.viewpoint.width, state.viewpoint.height)
  if room != @measured_in { @sizes.clear() }
  @measured_in = room
  @placed =
    sign_placing.arrange(state.shop, state.viewpoint, (kind, text) => size_of(kind, text, canvas))
}

fn size_of(kind: Kind, text: Str, canvas: HTMLCanvasElement) -> (Int, Int) {
  // A sign's digits are all as wide, so a number that changes needn't be measured again.
  var pattern = ""
  for letter in text.chars {
    pattern.push_char(if letter.is_digit() { '0' } else { letter })
  }

  if @sizes.get((kind, pattern)) is some(size) { return size }

  sample = document.create_element("span")
  sample.class_name = "sign {kind.look}"
  sample.text_content = pattern
  canvas.after(sample)
  box = sample.get_bounding_client_rect()
  sample.remove()
  size = (box.width.ceil().to_int_clamped(), box.height.ceil().to_int_clamped())
  @sizes[(kind, pattern)] = size
  size
}

// Whether the parrot's sign is drawn at this point of the canvas.
pub fn is_on_parrots_sign(x: F64, y: F64) -> Bool {
  (column, row) = (x.floor().to_int_clamped(), y.floor().to_int_clamped())
  @placed.any(sign => sign.kind == :parrot and sign.rect.has(column, row))
}

pub view Signs() {
  for sign in @placed {
    <span
      class="sign {sign.kind.look}"
      style.left="{sign.rect.left}px"
      style.top="{sign.rect.top}px"
    >
      {sign.text}
    </span>
  }
}
