// Runs the real main on a simulated machine, for main.tests and the main_*.tests files.
import server/scenarios
import ./main as command

pub const alarm = `
  outcome silent = all "No alarm sounds" {
    any "The speaker is silent" { speaker = fault "Open coil", supply }
    any { buzzer = fault, supply }
  }
  supply = fault "The 5 V rail fails"
  `

pub fn with_tool(scene: fn()) {
  scenarios.run(command.main, autostart: false, files: [("alarm.ft", alarm)], scene)
}

// `coil` ends the definition of each sounder's coil, and `spare` that of the second sounder.
pub fn sounders(coil: Str = "@ 0.01", spare: Str = "") -> Text {
  """
    outcome silent = all "No alarm sounds" \{
      main = new sounder "The main alarm is silent"
      spare = new sounder "The spare alarm is silent" {spare}
    }

    part sounder = any \{ coil = fault "Open coil" {coil}, supply }
    supply = fault "The 5 V rail fails" @ 1e-6
    """
}
