import ../rules/trip { Conveyor }

test "the followed tile's story names the pieces that it still lacks" {
  var job = Job(0, 20), stories = List<Text>()
  while job.followed == 0 {
    if stories.last() != story_of_followed(job) { stories.push(story_of_followed(job)) }
    _ = job.tick([
      Conveyor { pace: 500 },
      Conveyor { pace: 1000 },
      Conveyor { pace: 400 },
      Conveyor { pace: 750 },
    ])
  }

  expect stories == [
    "Tile 1 is at the gate",
    "Tile 1 has a bay, and is on its way",
    "Tile 1 is waiting for cyan, yellow and black",
    "Tile 1 is waiting for cyan and yellow",
    "Tile 1 is waiting for yellow",
    "Tile 1 has all four pieces",
  ]
}
