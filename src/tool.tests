// Runs the real main on a simulated machine, for main.tests and the main_*.tests files.
import server/scenarios
import ./main as command

const alarm_file: [u8] = embed "../examples/alarm.ft"

pub const alarm: Text = alarm_file.utf8_lossy()

// The alarm with no probabilities.
pub const unrated_alarm: Text = alarm.replace(" @ 0.01", "").replace(" @ 1e-6", "")

// The machine starts with the file alarm.ft.
pub fn with_tool(scene: fn()) {
  scenarios.run(command.main, autostart: false, files: [("alarm.ft", alarm)], scene)
}
