import ../samples { plan_of, room }

test "a saved plan with two spaces of one id is refused" {
  saved = json.encode(plan_of([], [room("A", :closet, 1), room("B", :closet, 2)]).written())
  expect json.try_decode<Written>(saved) is not none
  expect json.try_decode<Written>(saved.replace(`"B"`, `"A"`)) is none
}
