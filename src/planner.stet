// The search proposes a plan, and the proved check decides.
import ./deadline { Deadline, OutOfTime, Seconds }
import ./plan { Plan }
import ./route
import ./scene { Scene }
import ./search { Megabytes }
import ./tries

pub data Solution { plan: Plan, state_count: Int }

pub type NoPlan =
  | impossible
  | out_of_memory(state_count: Int)
  | out_of_height(state_count: Int)
  | out_of_time(state_count: Int)

pub fn solve(
  scene: Scene,
  memory: Megabytes,
  seconds: Seconds,
  may_be_rough: Bool = false,
) -> Solution {
  claim if succeeds { result.plan.scene == scene }

  // Time is blamed just when it ran out, unless this scene's search had filled its memory first.
  claim if fails NoPlan.out_of_memory(state_count) {
    search.filled_memory(scene, memory, state_count)
  } else {
    (fails NoPlan.out_of_time(_)) == (Deadline.check failed _)
  }

  // It did so first, since no search begins once time has run out.
  claim before search.best_first(_) { not Deadline.check failed _ }

  // A way that was found is never dropped.
  claim every tries.find_jobs(_, _, _) returned searched {
    succeeds == (searched.verdict is :found(_))
  }

  outcome = tries.find_jobs(scene, memory, seconds, may_be_rough) catch OutOfTime(late) {
    fail NoPlan.out_of_time(late.state_count)
  }

  jobs = match outcome.verdict {
    :found(found) => found
    :impossible => fail NoPlan.impossible
    :out_of_memory => fail NoPlan.out_of_memory(outcome.state_count)
    :out_of_height => fail NoPlan.out_of_height(outcome.state_count)
  }

  plan = Plan.checked(scene, route.steps_for(scene, jobs)) catch fault {
    panic("the planner's own steps broke the rules: {fault}")
  }

  Solution { plan, state_count: outcome.state_count }
}
