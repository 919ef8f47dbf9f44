// A plan's pumps and gates, and the order in which they act in a step.
part plan_file

import json { Json }
import ./city { City, Point }
import ./controls { Pump, Switch }
import ./gates { Gate, Gates, Trigger }
import ./invalid { Invalid, read_json }
import ./meter { Milliseconds }
import ./pumps { Pumps, Station }
import ./series { Minute, Quantity }
import ./surface { Variant }
import ./units { Height }
import ./water { Water }

pub data Plan { pumps: Pumps, gates: Gates }

pub fn Plan.empty() -> Plan { Plan { pumps: Pumps([]), gates: Gates([]) } }

// Works the gates and then the pumps, for the step that begins now.
pub fn Plan.operate(
  edit self,
  edit water: Water,
  now: Size,
  ms: Milliseconds,
  variant: Variant = 0,
) {
  // The gates come first but move no water, so the pumps' rules hold of the water as it was.
  claim if succeeds {
    @pumps.have_obeyed(old @pumps, old water.surface, variant, ms)
  }

  claim if succeeds {
    @pumps.have_moved(old @pumps, old water.surface, water.surface, variant)
  }

  claim water.surface.has_times_of(old water.surface)
  claim before Water.set_crest(_, _, _, gated) { gated == variant }
  claim before Water.gauge(_, _, gauged) { gauged == variant }

  @gates.operate(edit water, now, ms, variant)
  @pumps.operate(edit water, ms, variant)
}
