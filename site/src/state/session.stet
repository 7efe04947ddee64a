// The fair that's being played.
import ../planner/planner { plan_fair }
import ../shapes/curves { curves_of }

pub live fair = plan_fair(:friday, 1)
pub live curves = curves_of(@fair)
