// The ways to start the real server on a simulated network, disk and clock, and the tests of its
// settings. The tests that play on it are in scenes/, with a file for each subject.
import server/scenarios
import ./samples { emperor_json }
import ./scenes/helpers/dice { LoadedRandom }
import ./scenes/helpers/game { define }

with scenarios

const keeper_settings: [Str] = ["KEEPER_NAME=keeper", "KEEPER_PASSWORD=keeper password"]

pub fn with_server(scene: fn()) { scenarios.run(main, settings: keeper_settings, scene) }

// Runs the scene on a server whose keeper has defined the emperor.
pub fn with_emperor(scene: fn()) {
  with_server(() => {
    define(emperor_json())
    scene()
  })
}

// The test has to say `with Dice = DiceBox {}`.
pub fn with_loaded_dice(scene: fn()) {
  scenarios.run(() => with Random = LoadedRandom {} { main() }, settings: keeper_settings, scene)
}

pub fn with_invited_circle(scene: fn()) {
  scenarios.run(main, settings: keeper_settings + ["JOINING=invited"], scene)
}

// A scene can't set a variable to nothing, so test/run.stet tries that.
test "with any other JOINING, the server says why and doesn't start" {
  word = each("closed", "Invited")
  scenarios.run(main, autostart: false, settings: ["JOINING={word}"], () => {
    ended = scenarios.run_command("")
    expect ended.exit_code == 2 and ended.stderr.contains("it must be open or invited")
  })
}
