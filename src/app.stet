// The state of the interface, and what the user can do to it. Nothing here uses a port.
import ./outline { Outline }
import ./plans { Plan }

// The view copies this for every key, so whatever is large is Frozen.
pub data App { plan: Frozen<Plan>, outline: Outline }

pub fn App.new(take first_plan: Plan) -> App {
  plan = Frozen.of(first_plan)
  App { plan, outline: Outline.new(plan) }
}
