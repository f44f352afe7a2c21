// Follows one physician's sleep through the night, a quarter hour at a time.
import ./clock { Minutes, minutes_per_day, minutes_per_quarter }
import ./definition { Progress }
import ./night { Night }
import ./switchboard { Calls, Plan }

// A call that took no time at all would wake nobody.
pub type CallMinutes = Int where 1 <= it <= minutes_per_day

// How long things take. `settle` is the time to fall asleep again once the work is done.
pub data Handling { urgent: CallMinutes, routine: CallMinutes, settle: Minutes, briefing: Minutes }

// When a physician takes the calls. `until` and `from` hold the handover's offset.
pub type Duty = all_night | until(Size) | from(Size)

pub fn Duty.covers(self, offset: Int) -> Bool {
  match self {
    :all_night => true
    :until(handover) => offset < handover
    :from(handover) => offset >= handover
  }
}

// Every call that's put through goes to exactly one of the two physicians.
claim every handover: Size, offset: Int {
  Duty.until(handover).covers(offset) != Duty.from(handover).covers(offset)
}

fn Duty.changes_at(self, offset: Int) -> Bool {
  self is :until(handover) | :from(handover) and handover == offset
}

pub data Shift { night: Night, plan: Plan, handling: Handling, duty: Duty }
  where plan.routings.size == night.quarters.size

pub fn Shift.with_duty(self, duty: Duty) -> Shift { Shift { ..self, duty } }

// All that matters about the night so far. Both physicians begin it asleep.
pub data State {
  held: Size = 0,       // routine calls at the switchboard, whoever is on duty
  awake_for: Size = 0,  // minutes until the physician is asleep again
  current: Size = 0,    // whole quarter hours since they fell asleep
  longest: Size = 0,    // the most that `current` has been
}

pub spec fn State.progress(self) -> Progress {
  Progress { held: @held, awake_for: @awake_for, current: @current, longest: @longest }
}

// Returns the state at the end of the quarter hour that starts at this offset.
pub fn Shift.step(self, offset: Size, state: State, calls: Calls) -> State {
  require offset < @night.quarters.size
  claim result.progress() == definition.after_quarter(self, offset, state.progress(), calls)

  sent = switchboard.dispatch(state.held, calls, @plan.routings[offset])
  var work = if @duty.changes_at(offset) { Int(@handling.briefing) } else { 0 }
  if @duty.covers(offset) {
    work += sent.urgent * @handling.urgent + sent.routine * @handling.routine
  }

  // New work comes after any that's unfinished, and then falling asleep starts over.
  awake_for = if work == 0 {
    state.awake_for
  } else {
    max(state.awake_for, @handling.settle) + work
  }

  current = if awake_for == 0 { state.current + 1 } else { 0 }
  State {
    held: sent.held,
    awake_for: max(awake_for - minutes_per_quarter, 0),
    current,
    longest: max(state.longest, current),
  }
}
