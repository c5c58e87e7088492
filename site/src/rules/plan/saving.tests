import ../histories { Step, plan_after }
import ../samples { item, pinned, plan_in, plan_of, saved_text, space }

// People have moves like this in their browsers and backups, so don't change it to suit the code.
const saved_in_2027 = `{"plan":{"items":{`
  + `"Camera":{"id":"Camera","name":"Camera","kind":"shelves","liters":1,"last_use":"this_year",`
  + `"tally":{"owned":1,"shares":{"kept":0,"sold":1,"given":0,"boxed":0},"waiting":0},`
  + `"serves":[],"set":"Kit","pins":{}},`
  + `"Lens":{"id":"Lens","name":"Lens","kind":"shelves","liters":2,"last_use":"this_year",`
  + `"tally":{"owned":3,"shares":{"kept":3,"sold":0,"given":0,"boxed":0},"waiting":0},`
  + `"serves":["Camera"],"set":"Kit","pins":{"Shelf":2}}},`
  + `"spaces":[{"id":"Shelf","name":"Shelf","kind":"shelves",`
  + `"width":9,"depth":25,"height":40,"unit":"centimeters"}],`
  + `"last_decided":["Lens"],"kept_anyway":["Lens"],"split_anyway":["Kit"]},"is_example":false}`

test "a move is written and read in the layout that people already have" {
  pins = pinned([("Shelf", 2)])
  lens = item("Lens", liters: 2, owned: 3, serves: ["Camera"], set: "Kit", pins: pins)
  var plan = plan_of([item("Camera", set: "Kit"), lens], [space("Shelf", :shelves, 9)])
  plan.decide("Camera", :sell)
  plan.decide("Lens", :keep)
  plan.accept_split("Kit")
  expect saved_text(plan) == saved_in_2027 and plan_in(saved_in_2027) == plan
}

test "reading back a move that the page saved changes nothing" (steps: List<Step>) {
  plan = plan_after(steps)
  expect plan_in(saved_text(plan)) == plan
}

test "a saved plan with two spaces of one id is refused" {
  saved = saved_text(plan_of([], [space("A", :closet, 1), space("B", :closet, 2)]))
  expect plan_in(saved) is not none
  expect plan_in(saved.replace(`"B"`, `"A"`)) is none
}
