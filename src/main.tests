// Starts the server for the scenes in src/scenes/, which has a file for each subject.
import server/scenarios

pub fn with_server(scene: fn()) { scenarios.run(main, scene) }

// A few small games pass this server's limit on one change, as 80 of the largest pass the real one.
// Don't restart it, since a scene only gives new providers to a function named `main`.
pub fn with_small_changes(scene: fn()) { scenarios.run(serve_small_changes, scene) }

fn serve_small_changes() -> u8 {
  serve(saved_state.Options { max_change_bytes: 2_500 }) catch _ { return 1 }
  0
}
