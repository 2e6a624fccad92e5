// The state of the interface, and what the planner can do to it. It knows nothing about the screen.
import ./town { Town }

// This is copied for every key, so whatever is large is Frozen.
pub type App { pub readonly town: Frozen<Town> }

pub fn App.new(take town: Town) -> App { App { town: Frozen.of(town) } }
