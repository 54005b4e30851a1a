// Players' browsers hold this text, so rewording a bill's label would lose them their wins.
test "a save from the first version still means the same levels" {
  saved = json.decode<Progress>(`{"solved":["Level 2","Encore 31"],"starred":["Encore 31"]}`)
  expect saved.has_solved(:level(2)) and not saved.has_star(:level(2))
  expect saved.has_solved(:encore(31)) and saved.has_star(:encore(31))
  expect not saved.has_solved(:encore(2)) and not saved.has_solved(:encore(3))
}

test "the game picks up at the first gap, and then goes on to the encores" {
  var progress = Progress {}
  for number in reverse 1..=18 {
    if number != 11 { progress.solved.add("Level {number}") }
  }

  progress.solved.add("Encore 1")
  expect progress.first_unsolved(:level(1)) == :level(11)
  progress.solved.add("Level 11")
  expect progress.first_unsolved(:level(1)) == :encore(2)
}

test "an encore is listed once, and only for the label that it's saved under" {
  expect Progress {}.listed_encores() == [1]
  odd = ["Encore 02", "Encore +3", "Encore 0", "Encore -4", "Encore 1000000", "Encore", "Level 5"]
  progress = Progress {
    solved: Set.of(odd.map(label => Text(label)) + ["Encore 999999", "Encore 2"]),
  }

  expect progress.listed_encores() == [1, 2, 999_999]
}
