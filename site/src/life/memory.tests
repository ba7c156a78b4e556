fn pass(edit memory: Memory, ticks: Int) {
  for _ in 0..ticks { memory.tick() }
}

test "a larva that catches nothing leaves after forty seconds" {
  var memory = Memory()
  pass(edit memory, 1199)
  expect memory.grievance() is none
  memory.tick()
  expect memory.grievance() == :hunger
}

test "a meal buys forty seconds from when it was caught" {
  var memory = Memory()
  pass(edit memory, 900)
  memory.note_meal()
  pass(edit memory, 1199)
  expect memory.grievance() is none and memory.hunger_percent() == 99
  memory.tick()
  expect memory.grievance() == :hunger
}

test "a fed larva puts up with more repairs, but not with any amount" {
  var memory = Memory()
  for _ in 0..19 { memory.note_repair() }
  expect memory.grievance() == :repairs
  memory.note_meal()
  expect memory.repairs_percent() == 67
  for _ in 19..27 { memory.note_repair() }
  expect memory.grievance() is none
  memory.note_repair()
  expect memory.grievance() == :repairs
}

test "old repairs are forgiven" {
  var memory = Memory()
  for _ in 0..10 {
    for _ in 0..9 { memory.note_repair() }
    memory.note_meal()
    pass(edit memory, 600)
    expect memory.grievance() is none
  }
}
