// The tests of the whole command are in command/, with a file for each group of rules. They run the
// real main on a simulated machine.
import server/scenarios

// Takes each file's path and text.
pub fn with_files(files: [(Text, Text)], scene: fn()) {
  scenarios.run(
    main,
    autostart: false,
    files: files.map(((name, text)) => (name[..], text[..])),
    scene,
  )
}
