import ./model

// The model is slow, but planting has no grade to meet, so it works on the tiniest site too.
type PlantedSide = Int where 2 <= it <= 9

test "a camp is the only answer to its puzzle" (
  width: PlantedSide,
  height: PlantedSide,
  seed: u32,
) {
  var rng = random.new(seed)
  camp = plant(Site { width, height }, edit rng)
  model.expect_answer(camp.puzzle(), camp.tents())
  expect model.arrangements(camp.puzzle()) == [Set.of(camp.tents())]
}

test "repairs make a large camp solvable without thinning it out" {
  var rng = random.new(each(0..3))
  camp = plant(Site { width: 20, height: 20 }, edit rng)
  model.expect_answer(camp.puzzle(), camp.tents())
  expect solver.can_solve(camp.puzzle(), :direct)
  expect 72 <= camp.pitches.size <= 80
}
