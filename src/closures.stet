// When a street or a place is closed, given the spells in which it's blocked.

pub const spell_seconds = 10

// It has to stay unblocked this long to open again.
const clear_seconds = 5 * 60

// These are seconds from the start of the run.
pub data Closure { from: Size, until: Size? = none }

pub fn first_closing(closures: [Closure]) -> Size? { closures.first()?.from }

// The closures so far, in order, as they'd be reported if the run ended now.
pub type Timeline {
  pub readonly closures: List<Closure> = [],
  pub readonly now: Size = 0,
  clear_from: Size = 0,                             // The end of the last blocked spell.
  blocked: ProofOnly<List<Size>> = proof_only([]),  // The start of each blocked spell.
}
  // It's never open during a spell in which it's blocked.
  claim every start in @blocked {
    start + spell_seconds <= @clear_from and any closure in @closures { closure.covers(start) }
  }

  // A closure starts and ends with a blocked spell, and five minutes of the run are clear after it.
  claim every closure in @closures {
    @blocked.has(closure.from)
      and if closure.until is some(end) {
        closure.from < end <= @now - 300 and is_clear_after(@blocked, end)
      } else {
        // It has no end only while it's been clear for less than that.
        @now - 300 < @clear_from and is_clear_after(@blocked, @clear_from)
      }
  }

  claim @clear_from <= @now and every later in 0..@closures.size, at in 0..@closures.size {
    if at < later {
      @closures[at].until is some(end) and end < @closures[later].from
    }
  }

spec fn Closure.covers(self, start: Int) -> Bool {
  @from <= start and (@until is none or (@until is some(end) and start + spell_seconds <= end))
}

spec fn is_clear_after(blocked: [Size], end: Int) -> Bool {
  (any start in blocked { start + spell_seconds == end })
    and every start in blocked { start + spell_seconds <= end or start >= end + 300 }
}

// Whether it has had one more spell.
pub spec fn Timeline.follows(self, earlier: Timeline, is_blocked: Bool) -> Bool {
  @now == earlier.now + spell_seconds
    and @blocked == if is_blocked { earlier.blocked + [earlier.now] } else { earlier.blocked }
    and first_closing(@closures)
      == if is_blocked and earlier.closures.is_empty() {
        some(earlier.now)
      } else {
        first_closing(earlier.closures)
      }
}

// So the report's two times, which are the first start and the last end, take in every blocked
// spell.
pub proof fn outer_times_cover_all(timeline: Timeline, start: Size) {
  require timeline.was_blocked_at(start)
  claim first_closing(timeline.closures) is some(from) and from <= start
  claim if timeline.closures.last()?.until is some(end) { start + spell_seconds <= end }
}

pub spec fn Timeline.was_blocked_at(self, start: Size) -> Bool { @blocked.has(start) }

pub fn Timeline.new() -> Timeline { Timeline {} }

pub fn Timeline.add_spell(edit self, is_blocked: Bool) {
  claim @follows(old self, is_blocked)

  is_closed = @closures.last() is some(last) and last.until is none
  if is_blocked and not is_closed { @closures.push(Closure { from: @now }) }
  if is_blocked { @blocked = proof_only(@blocked + [@now]) }
  @now += spell_seconds
  if is_blocked {
    @clear_from = @now
  } else if is_closed and @now - @clear_from >= clear_seconds {
    @closures[@closures.size - 1].until = @clear_from
  }
}
