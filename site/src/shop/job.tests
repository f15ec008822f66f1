import shading
import ../rules/sheet { smear_of }

// Runs a job by itself for this many ticks, with all four belts alike.
fn run_job(edit job: Job, conveyor: Conveyor, ticks: Int) {
  for _ in 0..ticks {
    if not job.is_done() { _ = job.tick([conveyor, conveyor, conveyor, conveyor]) }
  }
}

const quick_and_dry = Conveyor { pace: 1000, dryers: [20_000, 40_000] }

test "a whole poster is printed, with one tile in every cell" {
  set_time_limit(120s)
  var job = Job(0, 1000)
  run_job(edit job, quick_and_dry, 13_000)
  expect job.is_done() and not job.sheet.marks.has(blank)
  expect job.flights.is_empty() and job.line.riding.is_empty()
}

test "the gate lets out six tiles in every three ticks, until the rack is spoken for" {
  var job = Job(0, 40)
  run_job(edit job, quick_and_dry, 4)
  expect job.line.released() == 12
  run_job(edit job, quick_and_dry, 100)
  expect job.line.released() == 40
}

test "each piece starts as wet as its own ink is heavy, in its own tile's cell" {
  var job = Job(each(0..4), 120)
  run_job(edit job, quick_and_dry, 58)  // The first row is still in the chute, where nothing dries.
  expect job.line.riding.size == 4 * 120
  for piece, trip in job.line.riding {
    inks = separation.separate(job.artwork.color_at(tiling.center_of(job.ledger.cells[piece.tile])))
    expect (F32(trip.wetness) - inks.dot(separation.only(piece.ink)) * 1000).abs() <= 1
  }
}

test "heavy ink smears on quick belts, unless they have dryers" {
  var wet = Job(0, 200), dry = Job(0, 200)
  run_job(edit wet, Conveyor { pace: 1000 }, 900)
  run_job(edit dry, quick_and_dry, 900)
  expect wet.sheet.smeared > wet.sheet.pasted / 2
  expect wet.is_smearing(:magenta) and not dry.is_smearing(:magenta)
  expect dry.sheet.pasted > 200 and dry.sheet.smeared == 0

  // The macaw's red crown has much magenta, and little cyan.
  crown = smear_of(wet.sheet.marks[tiling.cell_at(shading.vec2(37.5, 20))])
  expect crown.y > 0.5 and crown.x < 0.001
}

test "reprints wait for room in a full rack, and are then the next to pass" {
  var job = Job(0, 20)
  wet = Conveyor { pace: 1000 }
  while job.sheet.smeared < 3 { run_job(edit job, wet, 1) }
  smeared = job.ledger.cells.filter(cell => has_smear(job.sheet.marks[cell]))[..3].list()
  sent = job.line.released()
  job.pull(smeared.reversed())
  expect job.line.press.reserved() == 20 and job.ledger.bin.size == 3

  while job.line.press.reserved() == 20 {
    expect job.line.released() == sent
    run_job(edit job, wet, 1)
  }

  for _ in 0..1000 {
    run_job(edit job, wet, 1)
    expect job.line.press.reserved() <= 20
  }

  expect job.ledger.cells[sent..sent + 4] == smeared + [job.ledger.first_prints[sent]]
}

test "a pull takes each smeared tile once, in the gate's order, whatever cells it's given" {
  var job = Job(0, 200)
  run_job(edit job, Conveyor { pace: 1000 }, 900)
  smeared = job.ledger.cells.filter(cell => has_smear(job.sheet.marks[cell]))
  expect 0 < smeared.size < job.sheet.pasted < job.line.released()

  job.pull(tiling.all_cells() + smeared.reversed())
  expect job.ledger.reprints.into_list() == smeared and job.sheet.smeared == 0
}
