// Works out plans in the background. Deciding which pairs are usable can take very long when the
// rules are tangled, and the maintainer still has to be able to change them, or to quit.
import cores
import tasks { Notify }
import ./form { Form }
import ./plan { Plan }

pub shared port Planner = Desk { plan_for, form_to_plan, deliver, notifier }

pub type Desk {
  wanted: Form? = none,
  latest: Frozen<Plan>? = none,
  // Woken when a different form is wanted, and when a plan is ready.
  changes: Notify,
}

pub fn Desk.new() -> Desk { Desk { changes: Notify.new() } }

pub fn Desk.notifier(self) -> Notify { @changes }

// Returns the form's plan if it's ready. Otherwise this asks for it, in place of any other.
pub fn Desk.plan_for(edit self, form: Form) -> Frozen<Plan>? {
  claim if result is some(plan) { plan.form == form }

  if @wanted != form {
    @wanted = form
    @changes.wake_all()
  }

  if @latest is some(plan) and plan.form == form { plan } else { none }
}

fn Desk.form_to_plan(self) -> Form? {
  if @latest?.form == @wanted { none } else { @wanted }
}

fn Desk.deliver(edit self, take plan: Frozen<Plan>) {
  @latest = plan
  @changes.wake_all()
}

// Plans each form that's asked for, until this task is canceled.
pub fn serve() {
  changes = Planner.notifier()
  while changes.wait_for_item(() => Planner.form_to_plan()) is :ok(form) {
    finished = tasks.cancel_when(
      () => cores.compute(() => Frozen.of(Plan(form))),
      () => { _ = changes.wait_until(() => Planner.form_to_plan() != form) },
    )
    if finished is some(plan) { Planner.deliver(plan) }
  }
}
