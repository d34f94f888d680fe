// The plain version's check, which compares one timing with every regular train, a pair of times at
// a time. It only runs in tests.
import ../clock { Time, day }
import ../railway { Call, Metres }
import ./timetable { Plan }

pub type Kind =
  | section    // both trains need the same single track
  | no_room    // they meet where there's no loop, or one that's too short for either
  | loop_full  // they meet at a loop while a third train is there

// `stage` is one of the special's calls, and `call` one of the regular train's. For a section,
// they're the calls from which each train enters it.
pub data Conflict { kind: Kind, stage: Size, train: Size, call: Size }

// A stretch of time that a train spends on one piece of track.
pub data Stay { from: Time, to: Time }

pub fn stay_at(call: Call) -> Stay { Stay { from: call.arrive, to: call.depart } }

pub fn stay_after(calls: [Call], call: Size) -> Stay {
  Stay { from: calls[call].depart, to: calls[call + 1].arrive }
}

// Whether the stays are less than `gap` apart, with `theirs` repeated every day.
fn is_too_close(ours: Stay, theirs: Stay, gap: Int) -> Bool {
  // Their first run that isn't clear before we come is the one to look at.
  days = (ours.from - theirs.to - gap).floor_div(day) + 1

  theirs.from + days * day < ours.to + gap
}

// Two trains that are at a place in the same minute meet there, even with no margin.
fn gap_at_places(plan: Plan) -> Int { max(plan.margin, 1) }

fn ends_of_section(calls: [Call], call: Size) -> (Size, Size) {
  (min(calls[call].place, calls[call + 1].place), max(calls[call].place, calls[call + 1].place))
}

fn shares_section(ours: [Call], stage: Size, theirs: [Call], call: Size, margin: Int) -> Bool {
  if stage + 1 >= ours.size or call + 1 >= theirs.size { return false }
  ends_of_section(ours, stage) == ends_of_section(theirs, call)
    and is_too_close(stay_after(ours, stage), stay_after(theirs, call), margin)
}

fn loop_holds(plan: Plan, place: Size, length: Metres) -> Bool {
  plan.line.places[place].loop_length is some(room) and length <= room
}

// Whether a call, or the gap after it, takes up this minute on some day.
fn is_there(call: Call, minute: Time, gap: Int) -> Bool {
  (minute - call.arrive).floor_mod(day) < call.depart + gap - call.arrive
}

fn has_other_train(plan: Plan, place: Size, minute: Time, except: Size) -> Bool {
  for index, train in plan.trains {
    if index == except { continue }
    if train.calls.any(
      call => call.place == place and is_there(call, minute, gap_at_places(plan))
    ) {
      return true
    }
  }

  false
}

fn meets_third_train(plan: Plan, ours: Call, train: Size, theirs: Call) -> Bool {
  gap = gap_at_places(plan)
  for minute in ours.arrive..ours.depart + gap {
    if is_there(theirs, minute, gap) and has_other_train(plan, ours.place, minute, except: train) {
      return true
    }
  }

  false
}

// Whether two calls are close enough for the trains to count as meeting.
pub fn is_meeting(plan: Plan, ours: Call, theirs: Call) -> Bool {
  ours.place == theirs.place and is_too_close(stay_at(ours), stay_at(theirs), gap_at_places(plan))
}

// Says what's wrong, if anything, with two calls.
fn conflict_at_place(plan: Plan, ours: Call, train: Size, theirs: Call) -> Kind? {
  require train < plan.trains.size

  if not is_meeting(plan, ours, theirs) { return none }
  longer = max(plan.special.length, plan.trains[train].length)
  if not loop_holds(plan, ours.place, longer) { return :no_room }
  if meets_third_train(plan, ours, train, theirs) { :loop_full } else { none }
}

// Lists all the conflicts of a special that makes these calls, stage by stage.
pub fn find(plan: Plan, ours: [Call]) -> List<Conflict> {
  var found = List<Conflict>()
  for stage in 0..ours.size {
    for train in 0..plan.trains.size {
      theirs = plan.trains[train].calls
      for call in 0..theirs.size {
        if conflict_at_place(plan, ours[stage], train, theirs[call]) is some(kind) {
          found.push(Conflict { kind, stage, train, call })
        }

        if shares_section(ours, stage, theirs, call, plan.margin) {
          found.push(Conflict { kind: :section, stage, train, call })
        }
      }
    }
  }

  found
}
