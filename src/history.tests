import ./shorthand { at, parse }

test "a value may be appended once to each list" {
  expect repeated_append(parse(["x+1 y+1", "x+2 x=1,2"])) is none
  expect repeated_append(parse(["x+1", "y= x+1"])) == at(1, 1)
  expect repeated_append(parse(["x+1 x+1"])) == at(0, 1)
}

test "a failed transaction uses up its values too" {
  expect repeated_append(parse(["failed x+1", "x+1"])) == at(1, 0)
}

test "two transactions can't share an id" {
  expect repeated_id(parse(["", ""])) is none
  expect repeated_id(parse(["", ""]) + parse([""])) == 2
}
