import ./helpers { changing }

fn check(drawing: Str, steps: [Step]) { _ = Plan.checked(Scene.parse(drawing), steps) }

// Builds "S . 2" with one block of scaffolding on column 1.
const tower_steps: List<Step> = [
  :fetch,
  :walk(1),
  :place(2),
  :walk(0),
  :fetch,
  :place(1),
  :fetch,
  :walk(1),
  :place(2),
  :walk(0),
  :remove(1),
  :give_back,
]

test "a correct plan is accepted" {
  check("S . 2", tower_steps)
  check("S", [])
}

test "a plan that stops early is refused" {
  expect check("S . 2", tower_steps[..each(0..tower_steps.size)]) fails :unfinished
}

test "a plan for other heights is refused" {
  expect check(each("S . 1", "S . 3", "S 1 2", "S . 2 1"), tower_steps) fails :unfinished
}

test "the robot has to end on the supply point" {
  expect check("S .", [:walk(1)]) fails :unfinished
}

test "the robot can't jump, go diagonally, wrap around a row or leave the site" {
  expect check(". . S\n. . .", [:walk(each(0, 2, 3, 4, 6, 65_535))]) fails :not_allowed(0)
  expect check(". . .\n. . S", [:walk(8)]) fails :not_allowed(0)
}

test "the robot can't climb or drop two levels" {
  expect check("S . 2", tower_steps + [:walk(1), :walk(2)]) fails :not_allowed(13)
  expect check("S . 2\n. . .", tower_steps[..9] + [:walk(2), :walk(5)]) fails :not_allowed(10)
}

test "the robot works only from the proper height" {
  expect check("S 2", [:fetch, :place(1), :fetch, :place(1)]) fails :not_allowed(3)
  expect check(
    "S . .",
    tower_steps[..7] + [:walk(1), :walk(2), :walk(1), :place(2), :walk(2), :remove(1)],
  ) fails :not_allowed(12)
  expect check("S . 2", tower_steps + [:walk(1), :remove(2)]) fails :not_allowed(13)
  expect check("S .", [:remove(1)]) fails :not_allowed(0)
}

test "the robot carries one block, and gets it only from the supply point or a column" {
  expect check("S 1", [:place(1)]) fails :not_allowed(0)
  expect check("S 1", [:give_back]) fails :not_allowed(0)
  expect check("S 1", [:fetch, :fetch]) fails :not_allowed(1)
  expect check("S 1", [:walk(1), :fetch]) fails :not_allowed(1)
  expect check("S 1", [:fetch, :walk(1), :give_back]) fails :not_allowed(2)
  expect check("S 1", [:fetch, :place(1), :fetch, :remove(1)]) fails :not_allowed(3)
}

test "nothing is placed on the supply point" {
  expect check("S .", [:fetch, :walk(1), :place(0)]) fails :not_allowed(2)
}

fn check_from(start: Str, finished: Str, steps: [Step]) {
  _ = Plan.checked(changing(start, finished), steps)
}

test "a plan is checked from its own start" {
  steps: List<Step> = [:fetch, :walk(1), :place(2), :walk(0), :remove(1), :give_back]
  check_from("S 1 1", "S . 2", steps)
  expect check_from("S 1 .", "S . 2", steps) fails :not_allowed(2)
  expect check_from("S 2 2", "S 1 3", steps) fails :not_allowed(1)
  expect check_from("S 1 1 1", "S . 2 .", steps) fails :unfinished
}

test "a kept block can't be borrowed" {
  borrow: List<Step> = [:remove(1), :place(1)]
  expect check_from("S 1", "S {each(1, 2)}", borrow) fails :not_allowed(0)
  check_from("S 1", "S .", borrow + [:remove(1), :give_back])
  check_from("S .", "S 1", [Step.fetch, Step.place(1)] + borrow)
}

test "scaffolding can stand on kept blocks" {
  check_from("S 1 1", "S 1 1", [:fetch, :walk(1), :place(2), :remove(2), :walk(0), :give_back])
}
