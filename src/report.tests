import ./samples { report_on, three_places }

const up_train = "train Up length 80; at C 00:03; at B 00:13; at A 00:23"
const at_midnight = "leave 23:57 window 23:55-23:58; wait 9; stop A 5; water B 2; stop C 0"

test "an offer lists its times, stops, waits and meetings, and is drawn" {
  expect report_on(three_places(up_train, special: at_midnight)) == """
    Wedding, against 1 regular train with a margin of 3 minutes.
    Tried 4 departures (23:55-23:58), with waits of up to 9 minutes at each place.

    1. Leave at 23:58, 1 minute late, with 6 minutes of waiting.
          arr    dep
       A  23:53  23:58  stop 5
       B  00:08  00:16  water 2, wait 6, meets Up
       C  00:26  00:26

    Train graph for timing 1
       23:30          00:00
    A  |..........####|..........A...
       |              #         A
       |              |#       A
       |              | #     A
       |              |  #   A
    B  |--------------|---##+##------
       |              |    A   #
       |              |   A     #
       |              |  A       #
       |              | A         #
    C  |..............|A...........#.

    #  Wedding
    A  Up
    +  two trains at a loop. Places with a loop are ruled with dashes.

    """
}

test "a miss names the train, and says why it can't be passed" {
  expect report_on(three_places(up_train, "loop 90", special: at_midnight)) == """
    Wedding, against 1 regular train with a margin of 3 minutes.
    Tried 4 departures (23:55-23:58), with waits of up to 9 minutes at each place.

    No timing works. These are the nearest misses, and none of them is safe to run.

    1. Leave at 23:58, 1 minute late, wait 6 at B. It overlaps by 3 minutes, and is blocked by:
       Up, at B 00:13 (special 00:08-00:16): a train of 100 m won't fit the 90 m loop

    """
}

test "a departure is early, late or as wanted" {
  expect report_on(three_places("")).contains("1. Leave at 12:00, as wanted, with no waiting.")
  expect report_on(three_places("train Goods length 50; at A 12:11; at B 12:21"))
    .contains("1. Leave at 11:58, 2 minutes early, with no waiting.")
}

test "the other reasons for a miss" {
  expect report_on(three_places(up_train, "", special: at_midnight))
    .ends_with("   Up, at B 00:13 (special 00:08-00:16): there's no loop\n")
  expect report_on(three_places(up_train, special: at_midnight.replace("wait 9", "wait 5")))
    .ends_with("   Up, C to B 00:03-00:13 (special 00:15-00:25)\n")

  stabled = "train One length 50; at B 23:00-01:00; train Two length 50; at B 23:30-00:30"
  expect report_on(three_places(stabled, special: at_midnight)).lines().last_items(2) == [
    "   One, at B 23:00-01:00 (special 00:07-00:09): that makes three trains at the loop",
    "   Two, at B 23:30-00:30 (special 00:07-00:09): that makes three trains at the loop",
  ]
}

test "the heading has each place's own limit in line order, even off the route" {
  request = "leave 12:00 window 12:00; wait 1200 at C; wait 9; wait 9 at A; stop A 0; stop B 0"
  expect report_on(three_places("", special: request)).lines()[1]
    == "Tried 1 departure (12:00), with waits of up to 9 minutes at each place, but 9 at A, 1200 at C."
}
