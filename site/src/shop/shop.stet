// The whole print shop: its four belts, its rack, and the poster that it's working on.
import shading { saturate }
import ../rules/line { has_become, has_kept_to_rack, has_only_more_tiles }
import ../rules/pieces { Ink }
import ../rules/press { RackSize }
import ../rules/sheet { blank, has_lost_only_smears, has_smear }
import ../rules/trip { BeltPlace, Conveyor, slowest_pace, ticks_per_second }
import ./auto_pull { AutoPull, Setup }
import ./belt { Belt, delay_at }
import ./gallery { Poster }
import ./job { Job }
import ./layouts { Layout }
import ./parrot { Parrot }
import ./patch
import ./tiling { Cell }
import ./toss { Toss }

const usual_rack_size = 800

// A busy rack is full again after each row of tiles, so a gate that shut at once would flicker.
const gate_sliding_seconds: F32 = 0.5

// A finished poster lies on the table for a while, and is then carried to the gallery.
const admiring_ticks = 12 * ticks_per_second
const carrying_ticks = 2 * ticks_per_second

// The belts are in the order of `Ink.all`. `gate_opening` is how wide the gate looks, from 0 to 1.
// `tallies` has the number of tiles that had landed at each of the last few seconds. `admired`
// counts the ticks since the poster was last finished.
pub type Shop {
  pub readonly belts: [Belt; 4],
  pub parrot: Parrot = Parrot(),
  pub readonly rack_size: RackSize,
  pub readonly job: Job,
  pub readonly ticks: Int = 0,
  pub readonly gate_opening: F32 = 1,
  tallies: Deque<Int> = Deque(),
  pub readonly gallery: List<Poster> = [],
  pub readonly admired: Int = 0,
  pub readonly tosses: List<Toss> = [],
  pub readonly auto_pull: AutoPull = AutoPull(false),
}
  // The size that the viewer chose is the one that the gate goes by, from one poster to the next.
  claim @job.line.press.size == @rack_size
  claim every method except [belt, resize_rack] { @rack_size == old @rack_size }

  // No tile passes the gate while as many are on their way as that size, or more.
  claim every method except [belt] {
    if @job.edition == old @job.edition {
      has_kept_to_rack(old @job.line, @job.line)
    } else {
      @job.line.released() == 0
    }
  }

  // Whenever a tile passes the gate, that's seen to be wide open.
  claim every method except [belt] {
    if @job.line.released() > old @job.line.released() { @gate_opening == 1 }
  }

  // Only a finished poster is admired, for 14 seconds at most, and only finished ones are hung up.
  claim 0 <= @admired <= 14 * ticks_per_second and (@admired == 0 or @job.is_done())
  claim every poster in @gallery {
    poster.marks.size == tiling.cell_count and every mark in poster.marks { mark != blank }
  }

  claim every poster in @gallery { poster.smeared == poster.marks.count(has_smear) }

  // No pasted tile is lost. It stays on the sheet, until that's hung up and a blank one is begun,
  // unless it's smeared and the viewer pulls it. Auto-pull takes a tile only as it lands.
  claim every method except [belt, pull, pull_all, pull_patch] {
    if @job.edition == old @job.edition {
      (old @auto_pull.is_on or @job.ledger.bin == old @job.ledger.bin)
        and every cell, mark in old @job.sheet.marks {
          mark == blank or @job.sheet.marks[cell] == mark
        }
    }
  }

  claim every method except [belt] {
    if @job.edition == old @job.edition {
      has_lost_only_smears(old @job.sheet.marks, @job.sheet.marks)
        and (old @job.ledger.bin).is_prefix_of(@job.ledger.bin)
    } else {
      @job.edition == old @job.edition + 1
        and @job.sheet.pasted == 0
        and @job.ledger.bin.is_empty()
        and @gallery.last() is some(poster)
        and poster.edition == old @job.edition
        and poster.marks == old @job.sheet.marks
    }
  }

  // Only the viewer flips the switch, so it keeps its setting from one poster to the next.
  claim every method except [belt, set_auto_pull] { @auto_pull.is_on == old @auto_pull.is_on }

  // With each new poster, it forgets which cells it has pulled.
  claim every method except [belt] {
    @job.edition == old @job.edition or @auto_pull.has_pulled_none()
  }

  // Nothing comes off a poster that has had its 12 seconds on the table.
  claim every method except [belt] {
    if old @admired >= 12 * ticks_per_second and @job.edition == old @job.edition {
      @job.sheet.marks == old @job.sheet.marks and @admired >= old @admired
    }
  }

pub fn Shop.new() -> Shop {
  claim not result.auto_pull.is_on

  belts = [
    first_belt(:cyan, 79_000), first_belt(:magenta, 17_000), first_belt(:yellow, 76_000),
    first_belt(:black, 45_000),
  ]
  Shop { belts, rack_size: usual_rack_size, job: Job(0, usual_rack_size) }
}

fn first_belt(ink: Ink, dryer: BeltPlace) -> Belt {
  var belt = Belt(ink, Layout.winding.knobs(ink))
  _ = belt.add_dryer(dryer)
  belt
}

// A shop that has been at work for a little while, so that there's something to see at once.
pub fn Shop.opened() -> Shop {
  claim not result.auto_pull.is_on

  var shop = Shop()
  for _ in 0..52 * ticks_per_second { shop.tick() }
  shop
}

pub fn Shop.belt(self, ink: Ink) -> edit Belt { @belts[Int(ink)] }

// The shop's own clock, which stops while it's paused. It starts again each hour, since a GPU's
// numbers have few digits.
pub fn Shop.seconds(self) -> F32 {
  F32(@ticks % (3600 * ticks_per_second)) / F32(ticks_per_second)
}

// How this ink's belt is running. It crawls while the parrot is on it.
pub fn Shop.conveyor(self, ink: Ink) -> Conveyor {
  spec own = @belts[Int(ink)]

  claim result.dryers == own.dryers
  claim result.pace == own.usual_pace() or @parrot.burdened() == ink

  pace = if @parrot.burdened() == ink { slowest_pace } else { @belt(ink).usual_pace() }
  Conveyor { pace, dryers: @belt(ink).dryers }
}

// This leaves out the parrot, which comes and goes by itself.
fn Shop.setup(self) -> Setup {
  [as_set_up(@belts[0]), as_set_up(@belts[1]), as_set_up(@belts[2]), as_set_up(@belts[3])]
}

fn as_set_up(belt: Belt) -> Conveyor { Conveyor { pace: belt.usual_pace(), dryers: belt.dryers } }

pub fn Shop.delay(self, ink: Ink) -> F64 { delay_at(@conveyor(ink).pace) }

// Whether this ink's belt takes clearly the longest, and so keeps the others waiting.
pub fn Shop.is_slowest(self, ink: Ink) -> Bool {
  Ink.all.all(other => other == ink or @delay(other) + 0.1 < @delay(ink))
}

pub fn Shop.resize_rack(edit self, size: RackSize) {
  claim @rack_size == size

  @rack_size = size
  @job.resize_rack(size)
}

pub fn Shop.set_auto_pull(edit self, is_on: Bool) {
  claim @auto_pull.is_on == is_on and @auto_pull.has_pulled_none() and identical(@job, old @job)

  @auto_pull = AutoPull(is_on)
}

// Whether there's a smeared tile on the sheet, and that isn't yet being carried off.
pub fn Shop.can_pull(self) -> Bool {
  claim result
    == (@admired < 12 * ticks_per_second and any mark in @job.sheet.marks { has_smear(mark) })

  @admired < admiring_ticks and @job.sheet.smeared > 0
}

pub fn Shop.can_pull_at(self, cell: Cell) -> Bool {
  @can_pull() and has_smear(@job.sheet.marks[cell])
}

pub fn Shop.pull_patch(edit self, start: Cell) {
  spec cells = patch.around(start, old @job.sheet.marks)

  claim every cell, mark in old @job.sheet.marks {
    @job.sheet.marks[cell] == if old @can_pull() and cells.has(cell) { blank } else { mark }
  }

  @pull(patch.around(start, @job.sheet.marks))
}

pub fn Shop.pull_all(edit self) {
  claim if old @can_pull() { @job.sheet.smeared == 0 } else { identical(self, old self) }

  @pull(tiling.all_cells())
}

// Pulls the smeared tiles that are in these cells.
fn Shop.pull(edit self, cells: [Cell]) {
  claim if not old @can_pull() { identical(self, old self) }
  claim @job.edition == old @job.edition and @job.line.now == old @job.line.now
  claim every cell, mark in old @job.sheet.marks {
    @job.sheet.marks[cell]
      == if old @can_pull() and cells.has(cell) and has_smear(mark) { blank } else { mark }
  }

  claim identical(self, Shop { ..old self, job: @job, admired: @admired, tosses: @tosses })
  claim has_only_more_tiles(old @job.line, @job.line)

  // Only their tiles go in the bin, and their reprints queue in the order of those.
  spec first = old @job.ledger.bin.size
  claim @job.ledger.bin.size <= first + cells.size
  claim every cell: Cell {
    @job.spoiled_cells(first).has(cell)
      == (old @can_pull() and cells.has(cell) and has_smear((old @job.sheet.marks)[cell]))
  }

  claim every k in first + 1..@job.ledger.bin.size { @job.ledger.bin[k - 1] < @job.ledger.bin[k] }
  claim @job.ledger.reprints.items()
    == (old @job.ledger.reprints).items() + @job.spoiled_cells(first)

  if not @can_pull() { return }
  spoiled = @job.ledger.bin.size
  @job.pull(cells)
  if @job.ledger.bin.size == spoiled { return }

  @admired = 0
  toss.throw(edit @tosses, @job.ledger.bin[spoiled..].map(tile => @job.ledger.cells[tile]))
}

// Each `seed` gives another tangle.
pub fn Shop.lay_belts(edit self, layout: Layout, seed: Int = 0) {
  for edit belt in @belts { belt.reroute(layout.knobs(belt.ink, seed)) }
}

// The belts, the gate and pulled tiles answer a change even while the shop is paused, so this goes
// by the viewer's time.
pub fn Shop.settle(edit self, seconds: F32) {
  for edit belt in @belts { belt.settle(seconds) }
  for edit toss in @tosses { toss.seconds += seconds }
  @tosses.retain(toss => not toss.is_over())

  slid = seconds / gate_sliding_seconds
  @gate_opening = saturate(@gate_opening + if @job.line.is_gate_open() { slid } else { -slid })
}

pub fn Shop.tick(edit self) {
  // The shop is never idle. It works on a poster until that's done, and then gets on to the next.
  claim if old @job.is_done() {
    @admired == old @admired + 1 or @job.edition == old @job.edition + 1
  } else {
    @job.edition == old @job.edition and @job.line.now == old @job.line.now + 1
  }

  // Each piece goes at the pace of its own ink's belt, and through that belt's dryers.
  claim every piece, trip in old @job.line.riding {
    has_become(@job.line, piece, trip.advanced(@conveyor(piece.ink)))
  }

  // Left alone, a poster gets only so many tiles. Job's `gets_finished` says that they all pass.
  claim if @job.edition == old @job.edition { @most_tiles() <= old @most_tiles() }
  claim if @job.edition == old @job.edition { has_pulled_as_they_landed(old self, self) }

  @ticks += 1
  @parrot.tick(@belts)
  conveyors = [@conveyor(:cyan), @conveyor(:magenta), @conveyor(:yellow), @conveyor(:black)]
  for k, edit belt in @belts { belt.move_slats(conveyors[k].pace) }
  prove identical(@setup(), old @setup())

  // This closes the bays that have emptied since the rack shrank.
  @job.resize_rack(@rack_size)
  proof job.is_done_when_all_have_landed(@job)
  if @job.is_done() { @admire() } else { @work(conveyors) }

  if @ticks % ticks_per_second == 0 {
    @tallies.push_back(@job.landed())
    if @tallies.size > 11 { @tallies.pop_front() }
  }
}

// The most tiles that this poster can come to, if the viewer does nothing more.
spec fn Shop.most_tiles(self) -> Int {
  claim @job.line.tile_count <= result <= @job.line.tile_count + 24_300

  @job.line.tile_count + if @auto_pull.is_on { @auto_pull.pulls_left(@setup()) } else { 0 }
}

// What the switch does in one tick.
spec fn has_pulled_as_they_landed(before: Shop, after: Shop) -> Bool {
  (ledger, setup) = (after.job.ledger, before.setup())
  pulled = ledger.bin[before.job.ledger.bin.size..]
  cells = after.job.spoiled_cells(before.job.ledger.bin.size)

  // While it's on, a smear is left only in a cell that it has already pulled on these belts.
  leaves_no_other = every cell: Cell {
    if before.job.sheet.marks[cell] == blank and has_smear(after.job.sheet.marks[cell]) {
      before.auto_pull.has_pulled(cell, setup)
    }
  }

  remembers_truly = every cell: Cell {
    after.auto_pull.has_pulled(cell, setup)
      == (before.auto_pull.has_pulled(cell, setup) or cells.has(cell))
  }

  // Their reprints are the last of the reprints, in the order in which the tiles passed the gate.
  are_queued = ledger.reprints.size >= cells.size
    and ledger.reprints.items()[ledger.reprints.size - cells.size..] == cells
    and every k in 1..pulled.size { pulled[k - 1] < pulled[k] }

  if before.auto_pull.is_on { leaves_no_other and remembers_truly and are_queued }
}

fn Shop.work(edit self, conveyors: [Conveyor; 4]) {
  proved require not @job.is_done()
  claim @most_tiles() <= old @most_tiles()
  claim has_pulled_as_they_landed(old self, self)
  claim @job.edition == old @job.edition and @job.line.now == old @job.line.now + 1
  claim identical(@belts, old @belts) and identical(@parrot, old @parrot)
  claim every piece, trip in old @job.line.riding {
    has_become(@job.line, piece, trip.advanced(conveyors[Int(piece.ink)]))
  }

  sent = @job.line.released()
  smears = @job.tick(conveyors)
  if @job.line.released() > sent { @gate_opening = 1 }
  if @auto_pull.is_on { @pull(@auto_pull.pick(smears, @setup())) }

  // The line's clock stops here, and a later pull mustn't bring the smearing back with it.
  if @job.is_done() { @job.stop_smearing() }
}

fn Shop.admire(edit self) {
  proved require @job.is_done()
  claim @admired == old @admired + 1 or @job.edition == old @job.edition + 1
  claim if @job.edition == old @job.edition {
    identical(self, Shop { ..old self, admired: @admired })
  }

  @admired += 1
  if @admired < admiring_ticks + carrying_ticks { return }

  @gallery.push(Poster.of(@job))
  if @gallery.size > gallery.hooks { _ = @gallery.remove(0) }
  @job = Job(@job.edition + 1, @rack_size)
  @auto_pull = AutoPull(@auto_pull.is_on)
  @tallies.clear()
  @tosses.clear()
  @admired = 0
}

// How far the sheet has been carried toward the gallery, from 0 to 1.
pub fn Shop.carried(self) -> F32 { F32(max(@admired - admiring_ticks, 0)) / F32(carrying_ticks) }

// Tiles come in bursts, so this is an average over ten seconds.
pub fn Shop.tiles_per_second(self) -> Int {
  if @tallies.size < 2 { return 0 }
  (@tallies[@tallies.size - 1] - @tallies[0]) / (@tallies.size - 1)
}
