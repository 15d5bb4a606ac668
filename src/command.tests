// Runs the real main on a simulated machine, for the tests of main, the options and the report.
import server/scenarios
import ./main

pub const small_trace = "a 1 100\na 2 20\nf 1\n"
const two_holes: [u8] = embed "../examples/two_holes.trace"

// The machine has the files small.trace and two_holes.trace.
pub fn with_tool(scene: fn()) {
  scenarios.run(main.main, autostart: false, files: [("small.trace", small_trace)], () => {
    scenarios.write_file("two_holes.trace", two_holes)
    scene()
  })
}
