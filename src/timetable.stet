// The regular trains, kept by where they go. Proofs also see the calls that they were given.
part proofs/timetable

import ./call_lines { Step }
import ./clock { Minutes, Time, day }
import ./railway { Metres }
import ./rules
import ./track { Stay, Track, TrainNumber }

// A regular train, which is on the line from its first time until its last.
pub data Train {
  name: Text,
  length: Metres,
  first: Minutes = 0,
  last: Time = 0,
  first_place: Size = 0,
  last_place: Size = 0,
  service: Service = :as_booked,
}

// A train that's cancelled keeps its number, but has no calls or stays.
pub type Service = as_booked | cut_short | cancelled

// What an `at` line says, with the number of its train.
pub data TrainCall { train: TrainNumber, place: Size, arrive: Minutes, depart: Minutes }

// `visits` has a track for each place, and `runs` has one for each section. Their stays are in the
// order that they were written.
pub type Timetable {
  pub readonly calls: ProofOnly<List<TrainCall>> = proof_only([]),
  pub readonly trains: List<Train> = [],
  pub readonly visits: List<Track> = [],
  pub readonly runs: List<Track> = [],
}
  // The tracks have every stay that the calls make, and no other.
  claim every place: Int, stay: Stay {
    holds(@visits, place, stay) == rules.is_visit(@calls, place, stay)
  }
  claim every section: Int, stay: Stay {
    holds(@runs, section, stay) == rules.is_run(@calls, section, stay)
  }
  claim every call in @calls { call.train < @trains.size }
  claim rules.are_journeys(@calls)
  claim are_in_time_order(@trains, @calls)
  claim every used in @visits { is_in_order(@trains, used.in_order()) }
  claim every i, call in @calls {
    if rules.begins_journey(@calls, i) { @trains[call.train].first_place == call.place }
  }
  claim @has_ended(@trains.size - 1)
  claim every method except [add_call, cancel] { @calls == old @calls }

spec fn holds(tracks: [Track], index: Int, stay: Stay) -> Bool {
  0 <= index < tracks.size and tracks[index].has(stay)
}

// The minutes for which a train has been out, when the clock shows this time.
pub spec fn Train.age(self, time: Int) -> Int { (time - @first).floor_mod(day) }

// Whether the stays go train by train, and each train's are in order of time and within a day.
pub spec fn is_in_order(trains: [Train], stays: [Stay]) -> Bool {
  (every stay in stays {
    stay.train < trains.size and trains[stay.train].age(stay.start) + stay.length < day
  }) and every j in 0..stays.size, i in 0..j { is_before(trains, stays[i], stays[j]) }
}

pub spec fn is_before(trains: [Train], one: Stay, other: Stay) -> Bool {
  one.train < other.train
    or (one.train == other.train
      and trains.get(one.train) is some(train)
      and train.age(one.start) + one.length <= train.age(other.start))
}

// Where the latest train has got to, and which way it was going.
pub data Journey { place: Size, step: Step, depart: Minutes, elapsed: Minutes }

// Whether this is the latest train's journey, which is none until its first call.
pub spec fn Timetable.has_reached(self, so_far: Journey?) -> Bool {
  match so_far {
    none => (every call in @calls { call.train < @trains.size - 1 })
      and every used in @visits, stay in used.in_order() { stay.train < @trains.size - 1 }
    some(journey) => @calls.last() is some(last)
      and last.train == @trains.size - 1
      and last.place == journey.place
      and last.depart == journey.depart
      and @trains[last.train].age(last.depart) == journey.elapsed
      and every used in @visits, stay in used.in_order() {
        if stay.train == last.train {
          @trains[last.train].age(stay.start) + stay.length <= journey.elapsed
        }
      }
  }
}

// Whether so many of the trains have been given the place of their last call.
pub spec fn Timetable.has_ended(self, count: Int) -> Bool {
  every i, call in @calls {
    if call.train < count and rules.ends_journey(@calls, i) {
      @trains.get(call.train)?.last_place == call.place
    }
  }
}

pub fn Timetable.new() -> Timetable { Timetable {} }

pub fn Timetable.add_place(edit self) { @visits.push(Track.new()) }

pub fn Timetable.add_section(edit self) { @runs.push(Track.new()) }

pub fn Timetable.add_train(edit self, take name: Text, length: Metres) {
  proved require @has_ended(@trains.size)

  @trains.push(Train { name, length })
}

pub fn Timetable.end_train(edit self, journey: Journey) {
  proved require @has_reached(journey)
  claim @has_ended(@trains.size)

  edit train = @trains[@trains.size - 1]
  train.last = train.first + journey.elapsed
  train.last_place = journey.place
}

pub type BadCall = impossible_run(from: Size) | runs_for_a_day

// Adds a call of the latest train. A time that's earlier than the one before it is on the next day.
pub inline fn Timetable.add_call(
  edit self,
  so_far: Journey?,
  place: Size,
  arrive: Minutes,
  depart: Minutes,
) -> Journey {
  proved require @has_reached(so_far)
  claim @visits.size == old @visits.size and @runs.size == old @runs.size
  claim if fails { identical(self, old self) }
  claim if succeeds { @has_reached(result) }
  claim if succeeds {
    @calls == old @calls + [TrainCall { train: @trains.size - 1, place, arrive, depart }]
  }

  train = @trains.size - 1
  stand = clock.minutes_until(arrive, depart)
  var journey = Journey { place, step: 1, depart, elapsed: stand }
  if so_far is some(previous) {
    run = clock.minutes_until(previous.depart, arrive)
    step = place - previous.place
    if step.abs() != 1 or run == 0 { fail BadCall.impossible_run(previous.place) }
    elapsed = previous.elapsed + run + stand
    if elapsed >= day { fail BadCall.runs_for_a_day }

    stay = Stay { train, start: previous.depart, length: run, is_up: step < 0 }
    add_stay(edit @runs, min(previous.place, place), stay)
    journey = Journey { place, step, depart, elapsed }
  } else {
    @trains[train].first = arrive
    @trains[train].first_place = place
  }

  add_stay(edit @visits, place, Stay { train, start: arrive, length: stand })
  @calls = proof_only(@calls + [TrainCall { train, place, arrive, depart }])
  journey
}

// `last_call` is the last that the train still makes, or none if it doesn't run at all.
pub data Cancellation { train: TrainNumber, last_call: TrainCall? }

pub spec fn Cancellation.from(self) -> Minutes? { @last_call?.depart }

pub spec fn Timetable.can_cancel(self, cut: Cancellation) -> Bool {
  cut.train < @trains.size
    and if cut.last_call is some(call) { call.train == cut.train and @calls.has(call) }
}

pub spec fn Timetable.has_the_trains_of(self, other: Timetable) -> Bool {
  @trains.size == other.trains.size and every i, train in @trains {
    train.name == other.trains[i].name and train.length == other.trains[i].length
  }
}

pub fn Timetable.cancel(edit self, cut: Cancellation) {
  proved require @can_cancel(cut)
  claim rules.runs_the_rest(@calls, old @calls, cut.train, cut.from())
  claim @visits.size == old @visits.size and @runs.size == old @runs.size
  claim @has_the_trains_of(old self)

  // The only new end that a journey gets is the one that was asked for.
  claim every i, call in @calls {
    if rules.begins_journey(@calls, i) or rules.ends_journey(@calls, i) {
      cut.last_call == call or any j, written in old @calls {
        written == call
          and (rules.begins_journey(old @calls, j) or rules.ends_journey(old @calls, j))
      }
    }
  }

  spec start = calls_until(@trains, @calls, cut.train, last_minute_of(@trains, cut))
  spec end = calls_until(@trains, @calls, cut.train, day)
  proof cancelled_calls_are_together(self, cut, start, end)
  proof kept_stays_are_those_still_run(self, cut)
  proof the_rest_still_runs(@calls, cut, start, end)
  proof ends_are_kept(@calls, cut, start, end)

  edit train = @trains[cut.train]
  var last_minute = -1  // counted from its first time
  if cut.last_call is some(call) {
    last_minute = clock.minutes_until(train.first, call.depart)
    train.last = train.first + last_minute
    train.last_place = call.place
    train.service = :cut_short
  } else {
    train.service = :cancelled
  }

  drop_stays(edit @visits, cut.train, train.first, last_minute)
  drop_stays(edit @runs, cut.train, train.first, last_minute)
  proof the_rest_is_in_order(old @trains, @trains, @calls, start, end)
  @calls = proof_only(@calls[..start] + @calls[end..])
}

// Drops those of the train's stays that end more than `last_minute` after its first time.
fn drop_stays(edit tracks: List<Track>, train: TrainNumber, first: Minutes, last_minute: Int) {
  claim tracks.size == old tracks.size
  claim every at, used in tracks {
    used.in_order()
      == (old tracks)[at].in_order().filter(stay => is_kept(stay, train, first, last_minute))
  }

  claim every at: Int, stay: Stay {
    holds(tracks, at, stay)
      == (holds(old tracks, at, stay) and is_kept(stay, train, first, last_minute))
  }

  for edit used in tracks {
    used.retain(stay => {
      stay.train != train or clock.minutes_until(first, stay.start) + stay.length <= last_minute
    })
  }

  prove every at in 0..tracks.size, stay: Stay {
    tracks[at].has(stay)
      == ((old tracks)[at].has(stay) and is_kept(stay, train, first, last_minute))
  } by {
    track.has_its_stays((old tracks)[at])
    track.has_its_stays(tracks[at])
  }
}

inline fn add_stay(edit tracks: List<Track>, index: Size, stay: Stay) {
  claim tracks.size == old tracks.size
  claim every at in 0..tracks.size {
    tracks[at].in_order() == (old tracks)[at].in_order() + if at == index { [stay] } else { [] }
  }

  claim every at: Int, other: Stay {
    holds(tracks, at, other) == (holds(old tracks, at, other) or (at == index and other == stay))
  }

  tracks[index].add(stay)
  proof track.has_its_stays((old tracks)[index])
  proof track.has_its_stays(tracks[index])
}
