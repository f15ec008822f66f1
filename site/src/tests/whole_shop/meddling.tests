// These tests do whatever a viewer can to the whole shop, at its most delicate moments, while an
// inspector keeps separate books on it.
import shading { vec2 }
import ../../rules/pieces { Ink, Piece }
import ../../rules/press { RackSize }
import ../../rules/sheet { blank, is_smeared }
import ../../rules/trip { BeltPlace, Conveyor, Trip }
import ../../scene/belts { Cargo }
import ../../shop/handles { Handle }
import ../../shop/layouts { Layout }
import ../../shop/shop { Shop }
import ../../shop/tiling { Cell }
import ../helpers/shops { remove_dryers, run_frame }

type Meddling =
  | resize(RackSize)
  | lay(Layout, seed: u8)
  | drag(Handle, x: u8, y: u8)
  | tap(Handle)
  | set_loose(Bool)
  | pause

// Each is followed by that many ticks, which may be none.
type Meddlings = List<(Meddling, u8)> where it.size <= 16

fn meddle(edit shop: Shop, meddling: Meddling) {
  match meddling {
    :resize(size) => shop.resize_rack(size)
    :lay(layout, seed) => shop.lay_belts(layout, seed: seed)
    :drag(handle, x, y) =>
      handle.drag(edit shop, vec2(F32(x), F32(y)), vec2(F32(x) - 20, F32(y) - 20))
    :tap(handle) => _ = handle.tap(edit shop)
    :set_loose(is_loose) => shop.parrot.set_loose(is_loose)
    :pause => shop.settle(3)
  }
}

// `trips` has the inspector's own copy of each piece of every tenth tile, and `due` the tick at
// which each of those tiles should land. `allowed` is the most tiles that may be on their way, and
// the tiles from `since_resize` on have been released since the rack's size was last changed.
// `passed` has the cells that have passed the gate, `queue` those that should follow, of which the
// first `reprints` are that, and `spoiled` the tiles that have been pulled. `auto_pulled` has the
// cells that the switch has pulled since the belts were last different from `setup`.
type Inspector {
  shop: Shop,
  trips: Map<Piece, Trip> = Map(),
  due: Map<Int, Int> = Map(),
  allowed: Int,
  since_resize: Int,
  passed: List<Cell> = [],
  queue: Deque<Cell> = Deque(),
  reprints: Int = 0,
  spoiled: Set<Int> = Set(),
  is_switch_on: Bool = false,
  auto_pulled: Set<Cell> = Set(),
  setup: List<(Int, List<BeltPlace>)> = [],
}

fn Inspector.new(take shop: Shop) -> Inspector {
  var inspector = Inspector { allowed: shop.rack_size, since_resize: 0, shop }
  inspector.adopt_tiles(from: 0)
  inspector.open_books()
  inspector
}

// Nothing has been pulled from this poster yet.
fn Inspector.open_books(edit self) {
  (order, sent) = (tiling.order(tiling.pattern_of(@shop.job.edition)), @shop.job.line.released())
  (@passed, @queue) = (order[..sent].list(), Deque.of(order[sent..].list()))
  (@reprints, @spoiled, @auto_pulled) = (0, Set(), Set())
}

fn Inspector.adopt_tiles(edit self, from: Int = 0) {
  line = @shop.job.line
  for tile in from.round_up(10)..line.released() by 10 {
    if not Ink.all.all(ink => line.riding.has(Piece { tile, ink })) { continue }
    for ink in Ink.all {
      @trips[Piece { tile, ink }] = line.riding[Piece { tile, ink }]
    }
  }
}

fn Inspector.follow(edit self, meddlings: Meddlings) {
  for (meddling, ticks) in meddlings {
    (size, marks) = (@shop.rack_size, copy @shop.job.sheet.marks)
    meddle(edit @shop, meddling)
    expect @shop.job.sheet.marks == marks
    if meddling is :pause { @check_gate_at_rest() }
    if @shop.rack_size != size { @since_resize = @shop.job.line.released() }
    @allowed = max(@allowed, @shop.rack_size)
    @audit()
    for _ in 0..ticks { @tick() }
  }

  @audit()
}

// With no `click`, it's the button that's pressed.
fn Inspector.pull(edit self, click: Cell?) {
  var marks = copy @shop.job.sheet.marks
  (admired, rate) = (@shop.admired, @shop.tiles_per_second())
  smeared =
    Set.of(tiling.all_cells().filter(cell => marks[cell] != blank and marks[cell] != 0x01_01_01_01))
  var pulled = if click is some(cell) { patch_of(cell, smeared) } else { smeared }
  if admired >= 12 * 60 { pulled.clear() }
  for tile, cell in copy @passed {
    if not pulled.has(cell) or @spoiled.has(tile) { continue }
    marks[cell] = blank
    @spoil(tile)
  }

  if click is some(cell) { @shop.pull_patch(cell) } else { @shop.pull_all() }
  expect @shop.job.sheet.marks == marks and @shop.tiles_per_second() == rate
  expect @shop.admired == if pulled.is_empty() { admired } else { 0 }
  @audit()
}

fn Inspector.spoil(edit self, tile: Int) {
  expect @spoiled.add(tile)
  @queue.insert(@reprints, @passed[tile])
  @reprints += 1
}

fn Inspector.flip_switch(edit self) {
  @is_switch_on = not @is_switch_on
  @auto_pulled.clear()
  @shop.set_auto_pull(@is_switch_on)
  @audit()
}

// These tiles have just come down, and the wet ones may have been pulled.
fn Inspector.check_auto_pulls(edit self, landed: [Int]) {
  setup = @shop.belts.map(belt => (Int(belt.usual_pace()), belt.dryers)).list()
  if setup != @setup { (@setup, @auto_pulled) = (setup, Set()) }
  for tile in landed.sorted() {
    :printed(_, used) = @shop.job.line.press.tiles[tile] else panic("it has been printed")
    is_wet = used.any(shelf => shelf is some(arrival) and arrival.wetness > 250)
    if @is_switch_on and is_wet and @auto_pulled.add(@passed[tile]) { @spoil(tile) }
    expect (@shop.job.sheet.marks[@passed[tile]] == blank) == @spoiled.has(tile)
  }
}

fn patch_of(start: Cell, smeared: Set<Cell>) -> Set<Cell> {
  var patch = Set<Cell>(), to_try: List<(Int, Int)> = [(start % 135, start / 135)]
  while to_try.pop() is some((column, row)) {
    if not (0 <= column < 135 and 0 <= row < 180) { continue }
    if not smeared.has(row * 135 + column) or not patch.add(row * 135 + column) { continue }
    to_try += [(column - 1, row), (column + 1, row), (column, row - 1), (column, row + 1)]
  }

  patch
}

// Given a moment, the gate stands open just if it would let a tile through.
fn Inspector.check_gate_at_rest(self) {
  can_release = not @queue.is_empty() and @on_their_way() < @shop.rack_size
  expect @shop.gate_opening == if can_release { 1 } else { 0 }
}

fn Inspector.on_their_way(self) -> Int {
  @shop.job.line.released() - @shop.job.flights.size - @shop.job.sheet.pasted - @spoiled.size
}

fn Inspector.tick(edit self) {
  if @shop.job.is_done() { return @tick_at_table() }

  (sent, room) = (@shop.job.line.released(), max(@shop.rack_size - @on_their_way(), 0))
  landing = @shop.job.flights.filter(flight => flight.left_at + 139 == @shop.job.line.now)
  run_frame(edit @shop)
  expect @shop.job.line.released() - sent <= room
  for tile in sent..@shop.job.line.released() {
    @passed.push(@queue.pop_front() else panic("no tile was left to pass"))
    @reprints = max(@reprints - 1, 0)
    expect @shop.job.ledger.cells[tile] == @passed[tile]
  }

  @check_auto_pulls(landing.map(flight => flight.tile))
  @advance_trips()
  @adopt_tiles(from: sent)
  @check_landings()
  expect @shop.job.line.press.reserved() <= @allowed
}

fn Inspector.advance_trips(edit self) {
  conveyors = Ink.all.map(ink => conveyor_for(@shop, ink))
  for piece, edit trip in @trips {
    if trip.is_over() { continue }
    trip.advance(conveyors[Int(piece.ink)])
    if trip.is_over() {
      @due[piece.tile] = @shop.job.line.now + 140
    } else {
      expect @shop.job.line.riding.get(piece) == trip
    }
  }
}

// A belt goes 20 units a second, or takes 50 seconds under the parrot.
fn conveyor_for(shop: Shop, ink: Ink) -> Conveyor {
  belt = shop.belts.first_where(belt => belt.ink == ink) else panic("each ink has a belt")
  seconds = if shop.parrot.burdened() == ink { 50.0 } else { F64(belt.route.length) / 20.0 }
  pace = shop.conveyor(ink).pace
  expect (F64(pace) - 2000.0 / seconds).abs() < 1.01
  Conveyor { pace, dryers: belt.dryers }
}

fn Inspector.check_landings(edit self) {
  job = @shop.job
  for tile, tick in copy @due {
    mark = job.sheet.marks[job.ledger.cells[tile]]
    has_landed = tick == job.line.now and Ink.all.all(ink => @trips[Piece { tile, ink }].is_over())
    expect (mark != blank or @spoiled.has(tile)) == has_landed
    if not has_landed { continue }
    for ink in Ink.all {
      trip = @trips.swap_remove(Piece { tile, ink }) else panic("it has four pieces")
      if not @spoiled.has(tile) { expect is_smeared(mark, ink) == (trip.wetness > 250) }
    }

    _ = @due.swap_remove(tile)
  }
}

// A finished poster lies untouched for 14 seconds. Then it's hung up, and a blank one is begun.
fn Inspector.tick_at_table(edit self) {
  expect @trips.is_empty()
  (finished, size, admired) = (copy @shop.job.sheet, @shop.rack_size, @shop.admired)
  (edition, seconds, hung) = (@shop.job.edition, @shop.job.seconds(), @shop.gallery.size)
  run_frame(edit @shop)
  job = @shop.job
  expect job.line.press.size == size and job.line.press.bays.size == size
  if admired + 1 < 14 * 60 {
    expect job.edition == edition and job.seconds() == seconds and @shop.gallery.size == hung
    return
  }

  poster = @shop.gallery[hung]
  expect (poster.edition, poster.seconds) == (edition, seconds) and poster.marks == finished.marks
  expect job.edition == edition + 1 and job.line.released() == 0 and job.sheet.pasted == 0
  expect poster.smeared == finished.smeared
  (@allowed, @since_resize) = (size, 0)
  @open_books()
}

// Counts everything afresh.
fn Inspector.audit(self) {
  (job, line) = (@shop.job, @shop.job.line)
  filled = job.sheet.marks.filter(mark => mark != blank)
  expect job.sheet.pasted == filled.size and job.is_done() == (filled.size == 24_300)
  expect job.sheet.smeared == filled.count(mark => mark != 0x01_01_01_01)

  waiting = line.press.bays.filter_map(place => place?.tile)
  expect waiting.size + job.flights.size + filled.size + @spoiled.size == line.released()
  expect job.ledger.bin == @spoiled.keys() and line.tile_count == @passed.size + @queue.size
  expect waiting.count(tile => tile >= @since_resize) <= @shop.rack_size
  expect @shop.tiles_per_second() >= 0

  // Each belt's pace is up to date, even if there has been no tick since the last change.
  for ink in Ink.all { _ = conveyor_for(@shop, ink) }

  // Whatever is drawn on the belts has a place.
  cargo = Cargo.of(@shop)
  chips = cargo.stretches.flat_map(chips => chips) + cargo.in_dryers + cargo.in_the_air
  expect chips.all(chip => chip.at.is_finite())
}

// Leaves the shop alone until all that it has released so far is on the sheet.
fn Inspector.see_through(edit self) {
  (edition, sent) = (@shop.job.edition, @shop.job.line.released())
  for _ in 0..67 * 60 {
    job = @shop.job
    if job.edition > edition
        or job.ledger.cells[..sent].all(cell => job.sheet.marks[cell] != blank) {
      return @audit()
    }

    @tick()
  }

  panic("a tile is still not on the sheet")
}

fn Inspector.see_next_begun(edit self) {
  for _ in 0..14 * 60 {
    if @shop.job.edition == 0 { @tick() }
  }

  for _ in 0..12 { @tick() }
  expect @shop.job.edition == 1 and @shop.job.line.released() >= 20
  @see_through()
}

fn run_until(take shop: Shop, is_ready: fn(Shop) -> Bool) -> Shop {
  while not is_ready(shop) { shop.tick() }
  shop
}

test "changes while the parrot is on a belt lose nothing" (meddlings: Meddlings) {
  set_time_limit(10m)
  var inspector = Inspector(run_until(Shop(), shop => shop.parrot.burdened() is not none))
  inspector.follow(meddlings)
  inspector.see_through()
}

// It takes a whole poster to get to these three moments, so they share one test.
test "changes as a poster is finished, lies on the table and is replaced lose nothing" (
  finishing: Meddlings,
  admiring: Meddlings,
  replacing: Meddlings,
) {
  set_time_limit(20m)
  last_tiles = run_until(Shop(), shop => shop.job.line.released() > 24_280)
  var inspector = Inspector(last_tiles)
  inspector.follow(finishing)
  for _ in 0..2 { inspector.see_through() }  // The first makes room for any tiles that are left.
  expect inspector.shop.job.is_done() or inspector.shop.gallery.size == 1

  on_table = run_until(last_tiles, shop => shop.job.is_done())
  inspector = Inspector(on_table)
  inspector.follow(admiring)
  inspector.see_next_begun()

  inspector = Inspector(run_until(on_table, shop => shop.admired == 14 * 60 - 2))
  inspector.follow(replacing)
  inspector.see_next_begun()
}

// A click is aimed at the cell of a tile that has passed the gate, since that may be smeared.
type Pull = reprint | click(tile: u16) | flip_switch
type Pulls = List<(Pull, Meddling, u8)> where it.size <= 8

fn Inspector.follow_pulls(edit self, pulls: Pulls) {
  for (pull, meddling, ticks) in pulls {
    match pull {
      :reprint => @pull(none)
      :flip_switch => @flip_switch()
      :click(tile) => @pull(@passed.get(Int(tile) * 97 % max(@passed.size, 1)) else 0)
    }

    @follow([(meddling, ticks)])
    for _ in 0..ticks { @tick() }
  }
}

test "pulls among other changes lose nothing, and reprints keep their order" (pulls: Pulls) {
  set_time_limit(10m)
  var shop = Shop()
  remove_dryers(edit shop)
  var inspector = Inspector(run_until(shop, smearing => smearing.job.sheet.smeared > 100))
  inspector.follow_pulls(pulls)

  // This is long enough for reprints to land, and be pulled in their turn.
  for _ in 0..15 * 60 { inspector.tick() }
  inspector.follow_pulls(pulls)
  inspector.audit()
}

test "with Auto-pull on, other changes lose nothing, and reprints keep their order" (pulls: Pulls) {
  set_time_limit(10m)
  var shop = Shop()
  remove_dryers(edit shop)
  var inspector = Inspector(run_until(shop, smearing => smearing.job.sheet.smeared > 100))
  inspector.flip_switch()
  inspector.follow_pulls(pulls)

  // This is long enough for the switch's reprints to land, and be left.
  for _ in 0..20 * 60 { inspector.tick() }
  inspector.follow_pulls(pulls)
  inspector.audit()
}

test "a poster that's pulled from as it's finished or carried off is still hung whole" (
  pulls: Pulls,
) {
  set_time_limit(20m)
  var shop = run_until(Shop(), dry => dry.job.line.released() > 23_000)
  remove_dryers(edit shop)
  shop = run_until(shop, wet => wet.job.sheet.pasted > 24_280)
  expect shop.job.sheet.smeared > 100

  for admired in [0, 1, 12 * 60 - 1, 12 * 60] {
    shop = run_until(shop, waiting => waiting.admired == admired)
    var inspector = Inspector(shop)
    inspector.follow_pulls(pulls)
    inspector.follow([(:resize(1000), 0), (:lay(:straight, 0), 0)])
    for _ in 0..5 * 60 * 60 {
      if inspector.shop.gallery.is_empty() { inspector.tick() }
    }

    expect not inspector.shop.gallery[0].marks.has(blank)
    inspector.audit()
  }
}

test "the rack can be resized at the last tick of one poster, or the first of the next" {
  set_time_limit(2m)
  about_to_change = run_until(Shop(), shop => shop.admired == 14 * 60 - 1)
  for ticks in 0..3 {
    var inspector = Inspector(about_to_change)
    inspector.follow([(:resize(1000), u8(ticks)), (:resize(20), 100)])
    expect inspector.shop.job.edition == 1 and inspector.shop.job.line.released() == 20
  }
}
