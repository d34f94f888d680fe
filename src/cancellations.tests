// --cancel and --from: first the answers, and then the refusals.
import sim
import server/scenarios { CommandResult }
import ./answers { answer, plain_answer }
import ./main { refusal, run_plan, with_tool }
import ./promises { impossible }
import ./samples { afternoon_run, branch_line, railcar_in_loop }
import ./sidings { no_siding }

const branch_day = branch_line + """
  train Railcar length 40; at Ashwell 13:20-13:30; at Birch 13:36-13:37; at Coombe 13:42-13:58
  at Birch 14:03-14:04; at Ashwell 14:10-14:15
  train Goods length 120; at Coombe 14:20-14:25; at Birch 14:33; at Ashwell 14:43-14:45
  special Wedding length 110; leave 14:00 window 13:55-14:05; wait 5; stop Ashwell 5; stop Coombe 5;
  """

const stranded_at_birch = "Railcar ends at Birch, which has no siding: "
  + "cancel it from another departure, or add 'siding' to the place"

test "a cancelled train isn't in the way, counted or drawn" with scenarios {
  stdout = """
    Wedding, against 1 regular train with a margin of 3 minutes.
    Tried 11 departures (13:55-14:05), with waits of up to 5 minutes at each place.
    Supposing that Railcar is cancelled.

    1. Leave at 14:00, as wanted, with no waiting.
                arr    dep
       Ashwell  13:55  14:00  stop 5
       Birch    pass   14:08
       Coombe   14:14  14:19  stop 5, meets Goods

    Train graph for timing 1
             13:30          14:00
    Ashwell  |-----------####--------------
             |              |#
             |              | #
             |              |  #
    Birch    |..............|...#..........
             |              |    #        A
             |              |     #      A
    Coombe   |--------------|------###AAA--

    #  Wedding
    A  Goods
    +  two trains at a loop. Places with a loop are ruled with dashes.

    """

  with_tool(() => {
    expect run_plan(branch_day).exit_code == 1
    for options in ["--cancel Railcar", "--cancel Goods --cancel Railcar"] {
      expect run_plan(branch_day, options: options) == CommandResult { exit_code: 0, stdout }
    }
  })
}

test "a train that's cut short is counted, and drawn as far as it runs" with scenarios {
  stdout = """
    Wedding, against 2 regular trains with a margin of 3 minutes.
    Tried 11 departures (13:55-14:05), with waits of up to 5 minutes at each place.
    Must arrive at Coombe 14:15-14:30.
    Supposing that Railcar ends at Coombe at 13:58.

    1. Leave at 14:01, 1 minute late, with no waiting.
                arr    dep
       Ashwell  13:56  14:01  stop 5
       Birch    pass   14:09
       Coombe   14:15  14:20  stop 5, meets Goods

    Train graph for timing 1
             13:30          14:00
    Ashwell  A------------###--------------
             |A             |#
             | A            | #
             | A            |  #
    Birch    |..A...........|...#..........
             |   A          |    #        B
             |    A         |     #      B
    Coombe   |-----AAAAAAAAA|------###+BB--

    #  Wedding
    A  Railcar
    B  Goods
    +  two trains at a loop. Places with a loop are ruled with dashes.

    """

  with_tool(() => {
    for times in ["--from 13:58", "--from 14:04 --from 13:58", "--from noon --from 13:58"] {
      expect run_plan(branch_day + "arrive 14:15-14:30", options: "{times} --cancel Railcar")
        == CommandResult { exit_code: 0, stdout }
    }
  })
}

test "a train that's cut short holds its last place until then, and for the margin" with scenarios {
  plan = branch_line + """
    train Railcar length 40; at Coombe 13:40-13:45; at Birch 13:50-14:04; at Ashwell 14:10-14:15
    special Wedding length 110; leave 13:58 window 13:58-13:58; wait 0; stop Ashwell 5
    stop Coombe 5
    """
  stdout = """
    Wedding, against 1 regular train with a margin of 3 minutes.
    Tried 1 departure (13:58), with waits of up to 0 minutes at each place.
    Supposing that Railcar ends at Birch at 14:04.

    No timing works. These are the nearest misses, and none of them is safe to run.

    1. Leave at 13:58, as wanted. It overlaps by 1 minute, and is blocked by:
       Railcar, at Birch 13:50-14:04 (special 14:06): there's no loop

    """

  options = "--cancel Railcar --from 14:04"
  with_tool(() => {
    expect run_plan(plan, 3, options) == CommandResult { exit_code: 1, stdout }
    expect run_plan(plan, 3, "{options} --margin 2").exit_code == 0
  })
}

test "a train may be cut short after midnight, where it doesn't stop" with scenarios {
  plan = branch_line + """
    train Ballast length 150; at Coombe 23:40-23:52; at Birch 00:05; at Ashwell 00:17-00:25
    special Wedding length 110; leave 23:58 window 23:55-00:10; wait 0; stop Ashwell 5
    stop Coombe 5
    """
  stdout = """
    Wedding, against 1 regular train with a margin of 3 minutes.
    Tried 16 departures (23:55-00:10), with waits of up to 0 minutes at each place.
    Supposing that Ballast ends at Birch at 00:05.

    1. Leave at 00:00, 2 minutes late, with no waiting.
                arr    dep
       Ashwell  23:55  00:00  stop 5
       Birch    pass   00:08
       Coombe   00:14  00:19  stop 5

    Train graph for timing 1
             23:30          00:00
    Ashwell  |-----------####--------------
             |              |#
             |              | #
             |              |  #
    Birch    |..............|.A.#..........
             |             AAA   #
             |           AA |     #
    Coombe   |----AAAAAAA---|------###-----

    #  Wedding
    A  Ballast
    +  two trains at a loop. Places with a loop are ruled with dashes.

    """

  with_tool(() => {
    expect run_plan(plan, options: "--cancel Ballast --from 00:05")
      == CommandResult { exit_code: 0, stdout }
  })
}

test "a train's very last time cancels nothing" with scenarios {
  with_tool(() => {
    as_booked = run_plan(branch_day, 9)
    heading = "each place.\nSupposing that Railcar ends at Ashwell at 14:15.\n"
    expect run_plan(branch_day, 9, "--cancel Railcar --from 14:15")
      == CommandResult { ..as_booked, stdout: as_booked.stdout.replace("each place.\n", heading) }
  })
}

test "a plan with a cancellation gets the plain version's answer" (_seed: u64) {
  set_time_limit(120s)
  small = samples.with_any(sim.one_of(samples.Terms.all), samples.any_plan_text())
  for text in [small, samples.any_busy_plan_text()] {
    request = samples.any_request(text)
    expect answer(text, 9, request) == plain_answer(text, 9, request)
  }
}

test "the name to cancel has to be exactly that of one regular train" with scenarios {
  with_tool(() => {
    for name in ["Wedding", "railcar", "Rail", "Railcar ", ""] {
      expect run_plan(branch_day, options: "--cancel '{name}'")
        == refusal("no regular train is called '{name}'")
    }

    twins = branch_day.replace("Goods", "Railcar")
    for options in ["--cancel Railcar", "--cancel Railcar --from 13:58"] {
      expect run_plan(twins, options: options) == refusal("more than one train is called 'Railcar'")
    }

    // Other trains may still share a name, and the special may share this one.
    others = twins.replace("Wedding", "Owl") + "train Owl length 40; at Birch 02:00"
    expect run_plan(others, options: "--cancel Owl").stdout.contains("that Owl is cancelled")
  })
}

test "--from has to be one of that train's own departures" with scenarios {
  with_tool(() => {
    // These are its arrivals, a minute while it stands, and a departure of the Goods.
    for time in ["13:42", "14:10", "13:50", "14:25"] {
      expect run_plan(branch_day, options: "--cancel Railcar --from {time}")
        == refusal("Railcar has no departure at {time}")
    }
  })
}

test "--from needs --cancel, and a time that a plan would accept" with scenarios {
  with_tool(() => {
    alone = run_plan(branch_day, options: "--from 13:58")
    expect alone.exit_code == 2 and alone.stdout == ""
    expect alone.stderr.contains("--from needs --cancel")

    for time in ["24:00", "2:00", "0:05", "13:60", "1358", "13:58:00", "13:42-13:58", ""] {
      result = run_plan("not a plan", options: "--cancel Railcar --from '{time}'")
      expect result.exit_code == 2 and result.stdout == ""
      expect result.stderr.contains("has to be a time from 00:00 to 23:59")
    }
  })
}

test "a train isn't cut short where it couldn't leave the line, even at a loop" with scenarios {
  plan = branch_day.replace("Birch siding", each("Birch", "Birch loop 200"))
  with_tool(() => {
    for time in ["13:37", "14:04"] {
      expect run_plan(plan, options: "--cancel Railcar --from {time}") == refusal(stranded_at_birch)
    }

    for options in ["--cancel Railcar", "--cancel Railcar --from 13:58"] {
      expect run_plan(plan, options: options).exit_code == 0
    }
  })
}

test "a train that's standing in a loop isn't cut short there, on either clock" with scenarios {
  plan = railcar_in_loop + afternoon_run.replace("wait 0", "wait 5")
  with_tool(() => {
    expect run_plan(plan, options: "--cancel Railcar --from 14:12") == refusal(stranded_at_birch)

    // The option's mistake comes before the plan's.
    result = run_plan(plan.replace("wait 5;", ""), options: "--cancel Railcar --from 2:12")
    expect result.exit_code == 2 and result.stdout == ""
    expect result.stderr.contains("special: --from has to be a time from 00:00 to 23:59")
  })
}

test "a plan's mistakes come first, even those of the train that's cancelled" with scenarios {
  options = "--cancel {each("Railcar", "Nobody", "Railcar --from 13:58", "Railcar --from 13:42")}"
  with_tool(() => {
    expect run_plan(branch_day.replace("at Birch 14:03-14:04;", ""), options: options) == refusal(
      "line 11: Ashwell isn't next to Coombe: give a time at every place that the train passes"
    )
    expect run_plan(branch_day.replace("180 siding", "180"), options: options)
      == refusal(no_siding("Railcar begins at Ashwell"))
    expect run_plan(branch_day + "arrive 14:00", options: options)
      == impossible("arrive at Coombe 14:00", "earliest is 14:09")
  })
}
