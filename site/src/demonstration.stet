// "Show me how", which plays the heap's solution while the player watches.
import ./aim
import ./round { Round }
import ./session
import ./sounds

pub fn begin() {
  // Its throws come later, with no click of their own.
  sounds.prepare()
  session.begin(Round(session.puzzle, is_demo: true))
}

task play_solution {
  run while session.is_demo

  for pebble in copy session.puzzle.solution {
    aim.line_up(pebble)
    await sleep(900ms)
    session.make(:throw(pebble))
    await until not session.is_busy
  }
}
