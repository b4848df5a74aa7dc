expect Request.read("6x5-easy-42")
  == Request { site: Site { width: 6, height: 5 }, grade: :easy, seed: 42 }

expect Request.read("2x50-expert")
  == Request { site: Site { width: 2, height: 50 }, grade: :expert, seed: none }

expect Request.read("6x5-easy-18446744073709551615")?.seed == u64.max_value()

test "any puzzle can be asked for" (request: Request) {
  expect Request.read("{request}") == request
}

test "a bad size, grade or number isn't a request" {
  for size in ["", "6", "6x", "x5", "1x5", "6x1", "51x5", "6x51", "6X5", "+6x5", "6x5x4"] {
    expect Request.read("{size}-easy-42") is none
  }

  for grade in ["", "-", "-Easy", "-tricky", "-42"] { expect Request.read("6x5{grade}") is none }
  for number in ["", "-1", "+1", "1-2", "1.5", "1 ", "many", "18446744073709551616"] {
    expect Request.read("6x5-easy-{number}") is none
  }
}
