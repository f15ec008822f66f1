// These tests look in the picture for the pieces, at each stage of their way to the poster.
import shading { Vec2, vec2 }
import test_tabs
import ../helpers/looking { hue, visit }
import ../../rules/pieces { Ink, Piece }
import ../../rules/trip { Trip }
import ../../scene/highlights
import ../../scene/journey
import ../../shop/plan
import ../../shop/shop { Shop }

with test_tabs

test "each belt carries pieces of its own ink, where the line says that they are" {
  set_time_limit(8m)
  (page, shop) = (visit(), Shop.opened())
  for ink in Ink.all {
    places = pieces_in_plain_view(shop, ink)
    expect places.size > 20
    for k in 0..places.size by 4 { expect looks_like(page.color_at(places[k]), ink) }
  }
}

// These are away from the other belts, and from knobs, drums and dryers.
fn pieces_in_plain_view(shop: Shop, ink: Ink) -> List<Vec2> {
  belt = shop.belt(ink)
  dryers = shop.belts.flat_map(any_belt => any_belt.dryers.map(place => any_belt.spot_at(place).at))
  var obstacles = belt.knobs.list() + [plan.belt_start(ink), plan.belt_finish(ink)]
  for other in shop.belts {
    if other.ink != ink { obstacles += other.route.spots.map(spot => spot.at) }
  }

  var places = List<Vec2>()
  for piece, trip in shop.job.line.riding {
    if piece.ink != ink or not trip.is_on_belt() or trip.turn_left > 0 { continue }
    chip = journey.chip_for(piece, trip, shop)
    if chip.gloss > 0 { continue }  // Wet ink glints white.
    if is_far(chip.at, obstacles, 5) and is_far(chip.at, dryers, 9) { places.push(chip.at) }
  }

  places
}

fn is_far(point: Vec2, others: [Vec2], distance: F32) -> Bool {
  others.all(other => (other - point).length() > distance)
}

fn looks_like(color: test_tabs.TestColor, ink: Ink) -> Bool {
  match ink {
    :cyan => hue(color) == :cyan and color.b > 180
    :magenta => hue(color) == :magenta and color.r > 180
    :yellow => hue(color) == :yellow and color.r > 180
    :black => max(color.r, color.b) < 125 and color.b - color.r < 12
  }
}

test "the rack shows each waiting piece on its own shelf, and tiles leave the press" {
  set_time_limit(8m)
  (page, shop) = (visit(), Shop.opened())
  for ink in [Ink.cyan, Ink.magenta, Ink.yellow] {
    var waiting = 0, seen = 0
    for at, bay in shop.job.line.press.bays {
      if at % 5 != 0 or bay is none or bay?.shelves[Int(ink)] is none { continue }
      waiting += 1
      if looks_like(page.color_at(plan.bay_center(at) + plan.shelf_offset(ink)), ink) { seen += 1 }
    }

    // A few are hidden by pieces that are flying over the rack.
    expect waiting >= 10 and seen > waiting * 3 / 4
  }

  expect hue(page.color_at(plan.press + vec2(-8, 0))) == :cyan
  expect hue(page.color_at(plan.press + vec2(3.2, 0))) == :yellow
  beyond_press = List.filled_by(40, k => plan.press + vec2(15 + F32(k / 8), F32(k % 8) - 4))
  expect beyond_press.any(point => hue(page.color_at(point)) is :red | :yellow)
}

test "the followed tile's pieces and its bay are ringed" {
  set_time_limit(8m)
  (page, shop) = (visit(), Shop.opened())
  (line, tile) = (shop.job.line, shop.job.followed)
  var centers: List<Vec2> = [plan.bay_center(line.press.bay_of(tile) else panic("it's on its way"))]
  for ink in Ink.all {
    trip = line.riding.get(Piece { tile, ink }) else panic("all four pieces are on their belts")
    centers.push(journey.chip_for(Piece { tile, ink }, trip, shop).at)
  }

  for center in centers {
    expect page.hues_around(center, highlights.followed_radius).count(seen => seen == :pale) >= 7
  }
}

test "pieces are seen whirling in a dryer, and hopping to the rack" {
  set_time_limit(8m)
  (page, shop) = (visit(), Shop.opened())
  belts = shop.belts.flat_map(belt => belt.route.spots.map(spot => spot.at))
  var whirling = 0
  for ink in [Ink.cyan, Ink.magenta, Ink.yellow] {
    for at in places_of(shop, ink, trip => trip.turn_left > 0) {
      if not is_far(at, belts, 3.4) { continue }
      whirling += 1
      expect looks_like(page.color_at(at), ink) or hue(page.color_at(at)) == :pale
    }
  }

  expect whirling >= 5

  hopping = places_of(shop, :yellow, trip => trip.distance > 121_000 and trip.distance < 124_000)
  expect hopping.size >= 8
  expect hopping.count(at => looks_like(page.color_at(at), :yellow)) > hopping.size * 2 / 3
}

fn places_of(shop: Shop, ink: Ink, is_wanted: fn(Trip) -> Bool) -> List<Vec2> {
  var places = List<Vec2>()
  for piece, trip in shop.job.line.riding {
    if piece.ink == ink and is_wanted(trip) { places.push(journey.chip_for(piece, trip, shop).at) }
  }

  places
}
