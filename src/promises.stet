// Works out what the promised times mean for the special, before any other train is considered.
import ./clock { Period, Time }
import ./railway { Call, Plan, Stage }
import ./rules
import ./timing

pub table Event | words: Str {
  arrive        | "arrive at"
  depart        | "depart from"
}

pub data Promise { event: Event, place: Size, times: Period }

// `nearest` is as close to it as the window, the limits and the earlier promises allow.
pub data Impossible { promise: Promise, nearest: Time }

// For example, "arrive at Eastleigh 14:30-15:00".
pub fn Promise.describe(self, plan: Plan) -> Text {
  until = if @times.latest > @times.earliest { "-{clock.text(@times.latest)}" } else { "" }
  "{@event.words} {plan.line.places[@place].name} {clock.text(@times.earliest)}{until}"
}

// Lists them in route order, with each call's arrival first.
pub fn of(route: [Stage]) -> List<Promise> {
  var all = List<Promise>()
  for stage in route {
    if stage.arrive is some(times) {
      all.push(Promise { event: :arrive, place: stage.place, times })
    }

    if stage.depart is some(times) {
      all.push(Promise { event: :depart, place: stage.place, times })
    }
  }

  all
}

// Puts each promise on the day that's nearest to a run that leaves as wanted and never waits.
pub fn on_their_days(take route: List<Stage>, wanted: Time) -> List<Stage> {
  claim result.size == route.size and every i, stage in result {
    stage == Stage { ..route[i], arrive: stage.arrive, depart: stage.depart }
  }

  var now = wanted - route[0].stand()
  for edit stage in route {
    now += stage.run
    if stage.arrive is some(promised) { stage.arrive = promised.on_day_nearest(now) }
    now += stage.stand()
    if stage.depart is some(promised) { stage.depart = promised.on_day_nearest(now) }
  }

  route
}

// Fails with the first promise that couldn't be kept even on an empty line.
pub fn check(plan: Plan) {
  claim if fails {
    every calls: List<Call> { not rules.is_drivable(plan, calls) }
  }

  claim if fails {
    every calls: List<Call> { not rules.keeps_promises_by_clock(plan.special, calls) }
  }

  special = plan.special
  var possible = special.window.period().moved(-special.route[0].stand())
  for index, stage in special.route {
    invariant every calls: List<Call> {
      if rules.is_drivable(plan, calls) {
        possible.has(if index == 0 { calls[0].arrive } else { calls[index - 1].depart })
      }
    }

    possible = narrow(possible.moved(stage.run), :arrive, stage.place, stage.arrive)
    possible.latest += timing.longest_wait(special, index)
    possible = narrow(possible.moved(stage.stand()), :depart, stage.place, stage.depart)
  }
}

inline fn narrow(possible: Period, event: Event, place: Size, promised: Period?) -> Period {
  times = promised else return possible
  possible.intersection(times) else fail Impossible {
    promise: Promise { event, place, times },
    nearest: times.earliest.clamp(possible.earliest, possible.latest),
  }
}
