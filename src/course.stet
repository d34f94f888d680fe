// The special's route as the searches see it: what it holds at each stage, and what's booked there.
//
// A timing is a list of *shifts*. The shift at any point is the departure time plus all the waiting
// so far, so it never goes down, and adding a stage's fixed offsets to it gives the real times.
import ./bookings { Bookings }
import ./clock { Minutes, day }
import ./railway { Plan, Special }
import ./spans { Booked }
import ./timing
import ./track { Length }

pub data Leg {
  place: Booked,
  arrive: Int,  // the offset of the arrival
  stay: Size,   // how long the place is held if there's no wait
  longest_wait: Minutes,
  section: Booked?,  // the one that comes next
  depart: Int,       // the offset of the departure
  run: Length,       // how long that section is held
} where stay > 0 and (section is none or run > 0)

pub spec fn keeps_wait_limits(legs: [Leg], special: Special) -> Bool {
  legs.size == special.route.size
    and legs[0].longest_wait == 0
    and legs[legs.size - 1].longest_wait == 0
    and every leg in legs { leg.longest_wait <= special.max_wait }
}

pub fn legs(plan: Plan, booked: Bookings) -> List<Leg> {
  proved require booked.are_for(plan)
  claim keeps_wait_limits(result, plan.special)

  route = plan.special.route
  var found = List<Leg>(), now = -route[0].stand()
  found.reserve_exact(route.size)
  for index, stage in route {
    invariant every s, leg in found { leg.longest_wait == timing.longest_wait(plan.special, s) }

    arrive = now + stage.run
    now = arrive + stage.stand()
    next = route.get(index + 1)
    found.push(Leg {
      place: booked.at_place(plan, stage.place),
      arrive,
      stay: stage.stand() + bookings.place_margin(plan),
      longest_wait: timing.longest_wait(plan.special, index),
      section: next.map(to => bookings.on_section(plan, min(stage.place, to.place))),
      depart: now,
      run: min((next?.run else 0) + plan.margin, day),
    })
  }

  found
}
