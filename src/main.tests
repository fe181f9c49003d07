// The ways to start the real server on a simulated network, disk and clock, and the tests of its
// settings. The tests that play on it are in scenes/, with a file for each subject.
import server/scenarios { start }
import ./samples { emperor_json }
import ./scenes/helpers/dice { LoadedRandom }
import ./scenes/helpers/game { collector, define }
import ./scenes/helpers/players { can_log_in, log_in }

with scenarios

const keeper_settings: [Str] = ["KEEPER_NAME=keeper", "KEEPER_PASSWORD=keeper password"]

pub fn with_server(scene: fn()) { scenarios.run(main, settings: keeper_settings, scene) }

// Runs the scene on a server whose keeper has defined the emperor.
pub fn with_emperor(scene: fn()) {
  with_server(() => {
    define(emperor_json())
    scene()
  })
}

// The test has to say `with Dice = DiceBox {}`.
pub fn with_loaded_dice(scene: fn()) {
  scenarios.run(() => with Random = LoadedRandom {} { main() }, settings: keeper_settings, scene)
}

pub fn with_invited_circle(scene: fn()) {
  scenarios.run(main, settings: keeper_settings + ["JOINING=invited"], scene)
}

// A scene can't set a variable to nothing, so test/run.stet tries that.
test "with any other JOINING, the server says why and doesn't start" {
  word = each("closed", "Invited")
  scenarios.run(main, autostart: false, settings: ["JOINING={word}"], () => {
    ended = scenarios.run_command("")
    expect ended.exit_code == 2 and ended.stderr.contains("it must be open or invited")
  })
}

test "with a GAME_HOUR that's out of range, the server says why and saves nothing" {
  game_hour = each("0ms", "25h")
  scenarios.run(main, autostart: false, settings: ["GAME_HOUR={game_hour}", "DATA=new"], () => {
    ended = scenarios.run_command("")
    expect ended.exit_code == 2 and ended.stderr.contains("it must be from 1ms to 24h")
    expect not has_data_folder()

    start(["GAME_HOUR=24h"])
    expect has_data_folder()
  })
}

// A scene's disk starts with the usual folder, so the test above names another.
fn has_data_folder() -> Bool {
  scenarios.main_host().edit_disk(disk => disk.folders.has("new"))
}

test "a new KEEPER_NAME adds a keeper, even to an invited circle" {
  with_emperor(() => {
    _ = collector("ann")
    start(["KEEPER_NAME=warden", "KEEPER_PASSWORD=warden password", "JOINING=invited"])
    for (name, status) in [("warden", 201), ("keeper", 201), ("ann", 403)] {
      expect can_log_in(name) and log_in(name).post("/invitations", "").status() == status
    }
  })
}
