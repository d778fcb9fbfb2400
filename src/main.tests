// These tests run the real main on a simulated machine.
import server/scenarios { CommandResult, run_command }

const paris = "48.8582 2.2945 --central-meridian 3 --scale 0.9996 --false-easting 500000"

test "the fix is placed on the grid" with scenarios {
  scenarios.run(main, autostart: false, () => {
    expect run_command(paris)
      == CommandResult { stdout: "easting 448251.7952 m, northing 5411932.6777 m\n" }
  })
}
