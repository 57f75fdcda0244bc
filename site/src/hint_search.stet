// Runs the search for a hint in a worker, or on the page if no worker loads in time.
import worker
import ./hint { Hint }
import ./puzzle { Puzzle }

// This leaves most of a hint's two seconds for the page to search by itself.
const wait_for_worker = 400ms

pub fn find(puzzle: Puzzle, missing: List<Int>) -> Hint? {
  from_worker = if await has_worker() {
    await worker.run(() => hint.find(puzzle, missing))
  } else {
    none
  }

  from_worker else hint.find(puzzle, missing)
}

// A worker's script comes over the network, so it may be late or never come. Only an empty job is
// timed, since a search that's slow in a worker would be no faster here.
fn has_worker() -> Bool {
  await race(
    () => await worker.run(() => true) else false,
    () => {
      await sleep(wait_for_worker)
      false
    },
  )
}
