import ./samples { plain_form, platforms }

with Planner = Desk.new()

fn wait_for_plan(form: Form) -> Frozen<Plan> {
  _ = Planner.notifier().wait_until(1m, () => Planner.plan_for(form) is not none)
  Planner.plan_for(form) else panic("the plan never came")
}

test "a plan arrives later, and isn't handed out for other answers" {
  tasks.cancel_when(
    () => {
      expect Planner.plan_for(platforms()) is none
      expect wait_for_plan(platforms()).jobs == Plan(platforms()).jobs
      expect Planner.plan_for(plain_form([2, 2])) is none
      expect wait_for_plan(plain_form([2, 2])).jobs.size == 4
    },
    () => serve(),
  )
}

type ValueCount = Int where 1 <= it <= 3

test "however edits and planning interleave, the last form gets its plan" (
  edits: List<(ValueCount, Bool)>,
) {
  simulate(
    () => tasks.cancel_when(
      () => {
        for (count, pauses) in edits.first_items(8) {
          if Planner.plan_for(plain_form([count, 2])) is some(plan) {
            expect plan.jobs.size == count * 2
          }

          if pauses { _ = tasks.sleep(1ms) }
        }

        expect wait_for_plan(plain_form([3, 2])).jobs.size == 6
      },
      () => serve(),
    )
  )
}
