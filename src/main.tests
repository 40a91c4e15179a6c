// The tests of the whole server are in scenes/, with a file for each subject. They start it here,
// since only this file can name `main`.
import server/scenarios

// Runs the real server on a simulated network, disk and clock.
pub fn with_server(owner: Str = "olga", files: [(Str, [u8])] = [], scene: fn()) {
  (name, password) = ("OWNER_NAME={owner}", "OWNER_PASSWORD={owner} password")
  scenarios.run(main, settings: [name, password], files: files, scene)
}
