// Runs a search off the page's thread.
import worker

// A worker's script is loaded when it's first needed, which can fail. It never does in a page test,
// even offline, so a test refuses it through this port.
pub port WorkerScript {
  may_load() -> Bool
}

pub data LeftToBrowser {}

pub LeftToBrowser is WorkerScript {
  fn may_load(self) -> Bool { true }
}

// Gives none if the script couldn't be loaded.
pub fn run<R: Owned + Copy>(search: pure fn() -> R uses nothing) -> R? {
  if WorkerScript.may_load() { await worker.run(search) } else { none }
}
