// The search proposes a plan, and the proved check decides.
import ./deadline { Deadline, Seconds }
import ./plan { Plan }
import ./route
import ./scene { Scene }
import ./search { Megabytes }

pub data Solution { plan: Plan, state_count: Int }

pub type NoPlan =
  | impossible
  | out_of_memory(state_count: Int)
  | out_of_height(state_count: Int)
  | out_of_time(state_count: Int)

pub fn solve(
  scene: Scene,
  memory: Megabytes,
  seconds: Seconds,
  may_be_rough: Bool = false,
) -> Solution {
  claim if succeeds { result.plan.scene == scene }

  claim if fails NoPlan.out_of_memory(state_count) { state_count >= search.promised_states(memory) }

  // Time is blamed just when it ran out, unless memory did first and another way was then sought.
  claim fails NoPlan.out_of_memory(_) or (fails NoPlan.out_of_time(_)) == (Deadline.check failed _)

  // A way that was found is never dropped.
  claim every search.find_jobs(_, _, _) returned searched {
    succeeds == (searched.verdict is :found(_))
  }

  outcome = search.find_jobs(scene, memory, seconds, may_be_rough)
  jobs = match outcome.verdict {
    :found(found) => found
    :impossible => fail NoPlan.impossible
    :out_of_memory => fail NoPlan.out_of_memory(outcome.state_count)
    :out_of_height => fail NoPlan.out_of_height(outcome.state_count)
    :out_of_time => fail NoPlan.out_of_time(outcome.state_count)
    :over_budget => panic("a search with a budget never has the last word")
  }

  plan = Plan.checked(scene, route.steps_for(scene, jobs)) catch fault {
    panic("the planner's own steps broke the rules: {fault}")
  }

  Solution { plan, state_count: outcome.state_count }
}
