import ./plain/plan_file as plain_plan_file
import ./plan_file
import ./samples { three_places }

// When a promise to reach C opens, which is 20 minutes from the start.
fn opens(wanted: Str, times: Str) -> Time? {
  request = "wait 1439; stop A 0; stop C 0; arrive {times}; leave {wanted}"
  three_places("", special: request).special.route[2].arrive?.earliest
}

test "a promise is for the nearest day, on either side of midnight" {
  expect opens("23:50 window 23:00-23:59", "00:15") == clock.day + 15
  expect opens("23:50 window 23:00-23:59", "23:55-00:05") == clock.day - 5
  expect opens("00:10 window 23:00-00:30", "23:55") == -5
  expect opens("11:40 window 11:40", "12:01-12:00") == 721 - clock.day
}

test "of two days as near, a promise is for the later" {
  expect opens("11:40 window 11:41-11:40", "00:00") == clock.day
  expect opens("11:40 window 11:41-11:40", "00:01") == 1
  expect opens("11:40 window 11:41-11:40", "13:00-11:00") == 780
  expect opens("11:40 window 11:41-11:40", "13:00-11:01") == 780 - clock.day
}

test "a long stop moves the day of the departure, even if it's listed after the promise" {
  call = "stop B 1000; arrive 12:10; depart 12:10; water B 440"
  request = "leave 12:00 window 12:00; wait 0; stop A 0; {call}; stop C 0"
  stage = three_places("", special: request).special.route[1]
  expect stage.arrive?.earliest == 730 and stage.depart?.earliest == 730 + clock.day
}

type Verdict = accepted(List<Stage>) | refused(Text)

test "promises get the days, or the refusal, that trying every minute gives" (_seed: u64) {
  set_time_limit(120s)
  for _ in 0..30 {
    text = samples.any_long_day_text()
    found = Verdict.accepted(plan_file.read(text).special.route) catch e { :refused(e.message) }
    plain = Verdict.accepted(plain_plan_file.read(text).special.route) catch e {
      :refused(e.message)
    }

    expect found == plain
  }
}
