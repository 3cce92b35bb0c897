import system { FakeStdout }
import ./helpers { random_scene }
import ./model { World }
import ./planner

with Stdout = FakeStdout.new()

fn output_for(plan: Plan) -> Text {
  print_listing(plan)
  Stdout.out.utf8_lossy()
}

test "a walk is one line, and columns are x,y from the top left" {
  steps: List<Step> = [
    :fetch,
    :place(1),
    :remove(1),
    :give_back,
    :fetch,
    :walk(3),
    :walk(4),
    :place(5),
    :walk(1),
    :walk(0),
  ]
  plan = Plan.checked(Scene.parse("S . .\n. . 1"), steps)
  expect output_for(plan)
    == "fetch\nplace 1,0\nremove 1,0\nreturn\nfetch\nwalk 0,1 1,1\nplace 2,1\nwalk 1,0 0,0\n"
  expect summary(plan, 1234) == "checked: blocks 1, scaffolding 1, steps walked 4, states 1,234"
}

test "a bare site has an empty listing" {
  expect output_for(Plan.checked(Scene.parse("S"), [])) == ""
}

test "a walk that spans several pieces is still one line" {
  steps: List<Step> = [:walk(1), :walk(0)]
  plan = Plan.checked(Scene.parse("S ."), steps.repeat(steps_per_piece + 1))
  expect output_for(plan) == "walk{" 1,0 0,0".repeat(steps_per_piece + 1)}\n"
}

test "the longest lines fit in a piece" {
  work: List<Step> = [:place(4094), :remove(4094)]
  plan = Plan.checked(
    model.flat_scene(64, 64, 4095),
    [Step.fetch] + work.repeat(steps_per_piece) + [Step.give_back],
  )
  expect output_for(plan)
    == "fetch\n{"place 62,63\nremove 62,63\n".repeat(steps_per_piece)}return\n"
}

// Does what a listing says, and expects each step to be one that the model allows.
fn follow(scene: Scene, start: World, printed: Str) -> World {
  var world = copy start
  for line in printed.lines() {
    (verb, places) = line.cut(' ')
    for place in (places else "").split(' ') {
      var next = copy world
      match verb {
        "walk" => next.robot = column_at(scene, place)
        "place" => next.heights[column_at(scene, place)] += 1
        "remove" => next.heights[column_at(scene, place)] -= 1
        else => expect line == if world.is_loaded { "return" } else { "fetch" }
      }

      if verb != "walk" { next.is_loaded = not world.is_loaded }
      expect model.next_worlds(scene, world).has(next)
      world = next
    }
  }

  world
}

fn column_at(scene: Scene, place: Str) -> Int {
  (across, down) = place.cut(',')
  x = across.parse_digits(10) else panic("no x in {place}")
  y = down?.parse_digits(10) else panic("no y in {place}")
  expect x < scene.width and y < scene.rows
  y * scene.width + x
}

test "a robot that follows the printed plan builds the scene, on each size of board" {
  (width, rows, percent) = each((7, 6, 40), (9, 13, 20), (16, 16, 8), (33, 20, 2), (64, 17, 1))
  var scene = random_scene(u64(each(0..3)), width, rows, 4, percent)

  // No plan exists if the supply point is walled in.
  for column in model.neighbors(scene, scene.supply) { scene.target[column] = 0 }

  bare = World { heights: List.filled(width * rows, u8(0)), robot: scene.supply, is_loaded: false }

  printed = output_for(planner.solve(scene, 16, 60).plan)
  expect printed.contains("remove")
  expect follow(scene, bare, printed) == World { ..bare, heights: scene.target }
}
