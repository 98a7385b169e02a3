// The rule that this command replaces. It's only run to compare with, and it's given the same pins.
import ./drill { Drill }
import ./plan { Plan }
import ./transition { Transition }

pub fn nearest_free_spots(transition: Transition) -> Plan {
  claim if succeeds { result.transition == transition }

  Plan.by_section(transition, group => {
    Drill.nearest_free_spots(group.starts(transition), group.ends(transition))
  })
}
