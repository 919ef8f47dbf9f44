// When a street or a place is closed, given the spells in which it's blocked.

pub const spell_seconds = 10

// It has to stay unblocked this long to open again.
const clear_seconds = 5 * 60

// These are seconds from the start of the run.
pub data Closure { from: Size, until: Size? = none }

pub fn first_closing(closures: [Closure]) -> Size? { closures.first()?.from }

// The closures so far, in order, as they'd be reported if the run ended now.
pub type Timeline {
  pub readonly closures: List<Closure> = [],
  pub readonly now: Size = 0,
  clear_from: Size = 0,  // The end of the last blocked spell.
}

pub fn Timeline.new() -> Timeline { Timeline {} }

pub fn Timeline.add_spell(edit self, is_blocked: Bool) {
  is_closed = @closures.last() is some(last) and last.until is none
  if is_blocked and not is_closed { @closures.push(Closure { from: @now }) }
  @now += spell_seconds
  if is_blocked {
    @clear_from = @now
  } else if is_closed and @now - @clear_from >= clear_seconds {
    @closures[@closures.size - 1].until = @clear_from
  }
}
