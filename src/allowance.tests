import ./farm { Farm, farm_with }

// Build app has been given tasks t100, t101 and so on, until there was no room for another.
fn full_farm() -> Farm {
  var farm = Farm { ..farm_with([]), memory: Memory { limit: (8 << 20) + 80_000, in_use: 0 } }
  var count = 0
  while farm.send("TASK app t{100 + count} cc") == "OK" { count += 1 }

  // README.md's figures give 309 bytes for the build and 392 for each task.
  expect count == (40_000 - 309) / 392
  farm
}

test "new work is refused when half of the memory is spoken for, until a DROP makes room" {
  var farm = full_farm()
  for line in ["TASK app t999 cc", "BUILD lib 0"] { expect farm.send(line) == "ERR full" }

  for line in ["TASK app t100 cc", "BUILD app 1", "RETRY app t100"] {
    expect farm.send(line) == "OK"
  }

  expect farm.send("TASK app t999 cc nowhere") == "ERR missing"
  expect farm.send("DROP app") == "OK"
  expect farm.state.ledger.bytes() == 0
  expect farm.send("BUILD lib 0") == "OK"
}

test "a task takes no more than it was allowed, unless it has more tries or more text" {
  var farm = farm_with(["first", "x"])
  expect farm.send("NEXT w m") == "RUN a1 app first"
  expect farm.send("PUBLISH a1 out") == "PUBLISHED"
  before = farm.state.ledger.bytes()

  (tries, output_size) = (each(1, 2), each(146, 148))
  for n in 0..tries { expect farm.send("NEXT w1 m{n}").ends_with(" app x") }

  expect farm.send("PUBLISH a2 {"o".repeat(output_size)}") == "PUBLISHED"
  expect (farm.state.ledger.bytes() == before) == (tries == 1 and output_size == 146)
}

test "tasks may go beyond their allowance up to two thirds of the memory" {
  var farm = full_farm()
  output = "o".repeat(1_000)
  var reply = "PUBLISHED", published = -1
  while reply == "PUBLISHED" {
    published += 1
    expect farm.send("NEXT w m") == "RUN a{published + 1} app t{100 + published}"
    reply = farm.send("PUBLISH a{published + 1} {output}")
  }

  // The 101 tasks took 39,901 bytes, their kind takes 206, and each of these outputs 1,278 more.
  expect reply == "ERR down" and published == (80_000 / 3 * 2 - 39_901 - 206) / 1_278
  expect farm.send("STATUS app t{100 + published}") == "OK running 1 0"
  expect farm.send("PUBLISH a{published + 1} short") == "PUBLISHED"
  expect farm.send("DROP app") == "OK"
}
