// A plan as text.
import ./plan { Plan, Step }
import ./scene { Column }

// Each step has a line, except that the steps of a walk share one.
pub fn listing(plan: Plan) -> Text {
  var text = "", is_walking = false
  for step in plan.steps {
    if is_walking and step is not :walk(_) { text.add("\n") }
    match step {
      :walk(to) => text.add("{if is_walking { "" } else { "walk" }} {coordinates(plan, to)}")
      :fetch => text.add("fetch\n")
      :give_back => text.add("return\n")
      :place(on) => text.add("place {coordinates(plan, on)}\n")
      :remove(from) => text.add("remove {coordinates(plan, from)}\n")
    }

    is_walking = step is :walk(_)
  }

  if is_walking { text.add("\n") }
  text
}

fn coordinates(plan: Plan, column: Column) -> Text {
  "{column % plan.scene.width},{column / plan.scene.width}"
}

pub fn summary(plan: Plan, state_count: Int) -> Text {
  blocks = plan.scene.block_count().with_commas()
  scaffolding = plan.steps.count(step => step is :remove(_)).with_commas()
  walked = plan.steps.count(step => step is :walk(_)).with_commas()
  "checked: blocks {blocks}, scaffolding {scaffolding}, steps walked {walked}, states {state_count.with_commas()}"
}
