// Why a plan can be run backward.
part of plan

// The rules depend only on how things stand, and not on how they came about.
spec fn end_alike(scene: Scene, a: [Step], b: [Step]) -> Bool {
  position(scene, a) == position(scene, b)
    and load(a) == load(b)
    and every column: Int { height(scene, a, column) == height(scene, b, column) }
}

pub proof fn stays_on_site(scene: Scene, taken: [Step]) {
  require keeps_rules(scene, taken)
  claim 0 <= position(scene, taken) < scene.target.size
  claim height(scene, taken, scene.supply) == 0
    and every column: Int { height(scene, taken, column) >= 0 }
  claim every column, first in scene.start {
    height(scene, taken, column) >= min(first, scene.target[column])
  }

  if taken.size > 0 { stays_on_site(scene, taken[..taken.size - 1]) }
}

proof fn undoes_step(scene: Scene, taken: [Step], step: Step, now: [Step]) {
  require keeps_rules(scene, taken), is_allowed(scene, taken, step)
  require end_alike(scene, now, taken + [step])
  claim is_allowed(scene, now, undoing(scene, taken, step))
  claim end_alike(scene, now + [undoing(scene, taken, step)], taken)

  stays_on_site(scene, taken)
}

proof fn undoes_steps(scene: Scene, taken: [Step], now: [Step]) {
  require keeps_rules(scene, taken), keeps_rules(scene, now), end_alike(scene, now, taken)
  claim keeps_rules(scene, now + backward(scene, taken))
  claim end_alike(scene, now + backward(scene, taken), [])

  if taken.last() is some(last) {
    earlier = taken[..taken.size - 1]
    undone = now + [undoing(scene, earlier, last)]
    undoes_step(scene, earlier, last, now)
    undoes_steps(scene, earlier, undone)
  }
}
