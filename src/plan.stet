// A plan's pumps and gates, and the order in which they act in a step.
part plan_file

import json { Json }
import ./city { City, Point }
import ./controls { Pump, Switch }
import ./gates { Gate, Gates, Trigger }
import ./invalid { Invalid, read_json }
import ./meter { Milliseconds }
import ./pumps { Pumps, Station }
import ./series { Minute, Quantity }
import ./surface { Variant }
import ./units { Height }
import ./water { Water }

pub data Plan { pumps: Pumps, gates: Gates }

pub fn Plan.empty() -> Plan { Plan { pumps: Pumps([]), gates: Gates([]) } }

// Call this just before the water moves. It works the gates and then the pumps, and gets their
// cells ready for the step.
pub fn Plan.begin_step(
  edit self,
  edit water: Water,
  now: Size,
  ms: Milliseconds,
  variant: Variant,
) {
  // The pumps obey their rules, and nothing else moves any water.
  claim if succeeds {
    @pumps.have_obeyed(old @pumps, old water.surface, variant, ms)
  }

  claim if succeeds {
    @pumps.have_moved(old @pumps, old water.surface, water.surface, variant)
  }

  claim water.surface.has_times_of(old water.surface)

  // It goes by its own plan's water.
  claim before Water.set_barrier(_, _, _, gated) { gated == variant }
  claim before Water.gauge(_, _, gauged) { gauged == variant }

  // A gate's limit goes by the water that the step will move, once the pumps have worked.
  claim if succeeds { Gates.measure(variant: variant) returned _ }
  claim before Gates.measure(_, _, _) { Gates.operate returned _ and Pumps.operate returned _ }
  claim Gates.note_overflow never called and Pumps.count_inflow never called

  @gates.operate(edit water, now, ms, variant)
  @pumps.operate(edit water, ms, variant)
  @gates.measure(edit water, variant)
  @pumps.await_inflow(edit water, variant)
}

// Call this just after the water moves, and before any rain falls. It takes account of what has run
// onto the gates and into the intakes.
pub fn Plan.end_step(edit self, edit water: Water, ms: Milliseconds, variant: Variant) {
  claim water.surface.has_depths_of(old water.surface)
  claim water.surface.has_times_of(old water.surface)
  claim Pumps.count_inflow(variant: variant) returned _

  @gates.note_overflow(water, variant)
  @pumps.count_inflow(edit water, ms, variant)
}
