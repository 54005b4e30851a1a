// Players' browsers hold these names.
expect Kind.all.map(kind => name_of(kind, :level(2)))
  == ["hint/Level 2", "winding/Level 2", "chalk/Level 2", "answer/Level 2"]

test "a win on one level tells its own last win from every other level's" {
  expect lender_of("answer/Level 1", :level(1)) == :own_last_win
  expect lender_of(each("answer/Level 10", "answer/Encore 1"), :level(1)) == :other_last_win
}
