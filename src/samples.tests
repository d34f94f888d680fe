// Plans for the tests to share.
import ./plan_file
import ./railway { Plan }

// A line from A through B to C, with 10 minutes between them, and a special that's 100 metres long.
// `middle` is what B has, and a semicolon stands for a new line.
pub fn three_places(
  trains: Str,
  middle: Str = "loop 100",
  margin: Int = 3,
  special: Str = "leave 12:00 window 11:00-13:00; wait 20; stop A 0; stop C 0",
) -> Plan {
  line = "margin {margin}; place A; section 10; place B {middle}; section 10; place C"
  plan_file.read("{line}; {trains}; special Wedding length 100; {special}".replace(";", "\n"))
}
