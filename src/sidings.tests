// Where trains may begin and end.
import sim
import server/scenarios { CommandResult }
import ./answers { answer, plain_answer }
import ./main { refusal, run_plan, with_tool }
import ./plain/plan_file as plain_plan_file
import ./samples { branch_line }

// Birch is a halt with one track, where a railcar stands from 13:38 until 14:30.
const with_halt = branch_line.replace("Birch siding", "Birch")

const out_and_back = """
  train Out length 40; at Ashwell 13:30; at Birch 13:38
  train Back length 40; at Birch 14:30; at Ashwell 14:38;
  """

const railcar = "train Railcar length 40; at Ashwell 13:30; at Birch 13:38-14:30; at Ashwell 14:38;"

const to_coombe = """
  special Wedding length 110; leave 14:00 window 13:45-15:00; wait 0; stop Ashwell 0; stop Coombe 0;
  """

pub fn no_siding(event: Str) -> Text {
  "{event}, which has no siding: list its whole run, or add 'siding' to the place"
}

// Takes a plan that has a siding at every place, and keeps just those that are marked.
fn with_sidings(text: Str, kept: [Bool]) -> Text {
  var changed = ""
  for place, piece in text.split_text(" siding").list() {
    changed.add(if kept.get(place) == true { "{piece} siding" } else { piece })
  }

  changed
}

test "a railcar that's typed as two trains doesn't vanish from a halt" with scenarios {
  with_tool(() => {
    expect run_plan(with_halt + out_and_back + to_coombe) == refusal(no_siding("Out ends at Birch"))
  })
}

test "a railcar that's typed as one train blocks the halt, even one with a siding" with scenarios {
  line = each(with_halt, branch_line)
  stdout = """
    Wedding, against 1 regular train with a margin of 3 minutes.
    Tried 76 departures (13:45-15:00), with waits of up to 0 minutes at each place.

    1. Leave at 14:41, 41 minutes late, with no waiting.
                arr    dep
       Ashwell  14:41  14:41
       Birch    pass   14:49
       Coombe   14:55  14:55

    Train graph for timing 1
             14:30
    Ashwell  |---A#---------
             |  A  #
             | A    #
             |A      #
    Birch    A........#.....
             |         #
             |          #
    Coombe   |-----------#--

    #  Wedding
    A  Railcar
    +  two trains at a loop. Places with a loop are ruled with dashes.

    """

  with_tool(() => {
    expect run_plan(line + railcar + to_coombe) == CommandResult { exit_code: 0, stdout }
  })
}

test "a train that ends at a siding is out of the way" with scenarios {
  stdout = """
    Wedding, against 2 regular trains with a margin of 3 minutes.
    Tried 76 departures (13:45-15:00), with waits of up to 0 minutes at each place.

    1. Leave at 14:00, as wanted, with no waiting.
                arr    dep
       Ashwell  14:00  14:00
       Birch    pass   14:08
       Coombe   14:14  14:14

    Train graph for timing 1
             13:30          14:00
    Ashwell  A--------------#--------------
             |A             |#
             | A            | #
             |  A           |  #
    Birch    |...A..........|...#..........
             |              |    #
             |              |     #
    Coombe   |--------------|------#-------

    #  Wedding
    A  Out
    +  two trains at a loop. Places with a loop are ruled with dashes.

    """

  with_tool(() => {
    expect run_plan(branch_line + out_and_back + to_coombe)
      == CommandResult { exit_code: 0, stdout }
  })
}

test "the first regular train that lacks a siding is named, or else the special" with scenarios {
  line = with_halt.replace("140 siding", "140")
  wagons = "train Wagons length 60; at Coombe 23:50-00:20;"
  with_tool(() => {
    expect run_plan(line + to_coombe + wagons + out_and_back)
      == refusal(no_siding("Wagons begins at Coombe"))
    expect run_plan(line + railcar + to_coombe.replace("stop Coombe", "water Coombe"))
      == refusal(no_siding("Wedding ends at Coombe"))
  })
}

test "any other mistake is reported before a missing siding" with scenarios {
  plan = with_halt + out_and_back + to_coombe
  with_tool(() => {
    expect run_plan(plan.replace("wait 0;", "")) == refusal("'wait MINUTES' is missing")
    expect run_plan(plan + "train Ghost length 40") == refusal("Ghost has no times")
    expect run_plan(plan.replace("stop Coombe 0;", ""))
      == refusal("the special needs stops at two or more places")
    expect run_plan(with_halt.replace("loop 180 siding", "siding loop 180") + railcar + to_coombe)
      == refusal("line 2: expected 'place NAME [loop METRES] [siding]'")
  })
}

test "sidings decide whether a plan is refused, and never what its answer is" (_seed: u64) {
  set_time_limit(120s)
  text = if Sim.below(4) == 0 { samples.any_busy_plan_text() } else { samples.any_plan_text() }
  listed = plain_plan_file.read(text)
  var runs = listed.trains.map(train => (train.name, train.calls.map(call => call.place)))
  runs.push((listed.special.name, listed.special.route.map(stage => stage.place)))
  ends = runs.flat_map(((name, places)) => {
    [("{name} begins", places[0]), ("{name} ends", places[places.size - 1])]
  })

  place_count = listed.line.places.size
  needed = List.filled_by(place_count, place => ends.any(end => end.1 == place))
  for kept in [needed, List.filled_by(place_count, _ => Sim.below(3) > 0)] {
    expected = match ends.first_where(end => not kept[end.1]) {
      some((event, place)) => "0: " + no_siding("{event} at {listed.line.places[place].name}")
      none => answer(text, 3)
    }

    expect answer(with_sidings(text, kept), 3) == expected
    expect plain_answer(with_sidings(text, kept), 3) == expected
  }
}

test "sidings decide whether a cut is refused, and never what its answer is" (_seed: u64) {
  text = samples.any_plan_text()
  request = samples.any_request(text)
  listed = plain_plan_file.read(text)
  route = listed.special.route
  var needed = List.filled(listed.line.places.size, false)
  for stage in [route[0], route[route.size - 1]] { needed[stage.place] = true }
  for train in listed.trains {
    for call in [train.calls[0], train.calls[train.calls.size - 1]] { needed[call.place] = true }
  }

  fewest = with_sidings(text, needed)
  given = answer(fewest, 3, request)
  expect given == plain_answer(fewest, 3, request)
  expect given.contains("which has no siding") or given == answer(text, 3, request)
}
