// Works out what the promised times mean for the special, before any other train is considered.
import ./clock { Time }
import ./railway { Stage }

// Puts each promise on the day that's nearest to a run that leaves as wanted and never waits.
pub fn on_their_days(take route: List<Stage>, wanted: Time) -> List<Stage> {
  claim result.size == route.size and every i, stage in result {
    stage == Stage { ..route[i], arrive: stage.arrive, depart: stage.depart }
  }

  var now = wanted - route[0].stand()
  for edit stage in route {
    now += stage.run
    if stage.arrive is some(promised) { stage.arrive = promised.on_day_nearest(now) }
    now += stage.stand()
    if stage.depart is some(promised) { stage.depart = promised.on_day_nearest(now) }
  }

  route
}
