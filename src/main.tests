// Runs the real main, and the real C code, on a simulated machine. end_to_end/ has a file of such
// tests for each subject.
import server/scenarios { CommandResult, run_command }

// Plays the scene on a machine that has the files "bands" and "curve". Every run starts here.
pub fn with_files(bands: Str, curve: Str, scene: fn()) {
  scenarios.run(main, autostart: false, files: [("bands", bands), ("curve", curve)], scene)
}

// Runs the command once on those two files.
pub fn run_on(bands: Str, curve: Str, options: Str = "") -> CommandResult {
  var ended: CommandResult? = none
  with_files(bands, curve, () => { ended = run_command("{options} bands curve") })
  ended else panic("the scene was played")
}
