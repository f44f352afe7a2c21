// Defines what a command line asks to have compared. Only claims use this. Of the program's code,
// it calls just `Night.time_at`, which gives the time on the clock at an offset.
import ./night { Night }
import ./options { Options, Schedule }
import ./shift { Handling }
import ./switchboard { Routing }

pub spec fn handling(options: Options) -> Handling {
  Handling {
    urgent: options.urgent,
    routine: options.routine,
    settle: options.settle,
    handover: options.briefing,
  }
}

pub spec fn for_handover(options: Options, night: Night, offset: Int) -> Bool {
  0 < offset < night.quarters.size
    and (options.handovers.is_empty()
      or any times in options.handovers { times.list.has(night.time_at(offset)) })
}

pub spec fn for_schedule(options: Options, schedule: Schedule) -> Bool {
  match schedule {
    :as_they_come => true
    :rounds_at(times) => options.rounds.has(times)
    :rounds_every(interval) => if options.every.is_empty() and options.rounds.is_empty() {
      interval <= options.limit < interval + 15
    } else {
      options.every.has(interval)
    }
  }
}

// What a schedule has the switchboard do in each quarter hour of the night.
pub spec fn routings(schedule: Schedule, night: Night) -> [Routing] {
  range_list(0, night.quarters.size).map(offset => routing(schedule, night, offset))
}

spec fn routing(schedule: Schedule, night: Night, offset: Int) -> Routing {
  match schedule {
    :as_they_come => :put_through
    :rounds_every(interval) => if offset % (interval / 15) == 0 { :round } else { :hold }
    :rounds_at(times) => if times.list.has(night.time_at(offset)) { :round } else { :hold }
  }
}
