// What the page shows after the tenth throw.
import widgets/dialog { Dialog }
import ./address
import ./chart { Chart }
import ./demonstration
import ./game { Game }
import ./session
import ./stray_presses { IgnoreLatePresses }
import ./toy { Toy }
import ./toy_art { ToyIcon }

table verdict(rescued: Int) -> Str {
  0     => "The heap keeps its secrets"
  1..=2 => "It’s a start"
  3..=4 => "A good day’s digging"
  5     => "So close!"
  else  => "Everyone’s home for tea!"
}

// A button for the results, which also open by themselves once the last slide has had a moment to
// be seen.
pub view Results(game: Game, hints_used: Int) {
  var is_open = false
  var has_opened = false

  fn open() {
    @is_open = true
    @has_opened = true
  }

  task open_soon {
    run while not @has_opened

    await sleep(1s)
    open()
  }

  <button id="see-results" class="primary" on.click={open()}>"See the results"</button>
  <IgnoreLatePresses button="#see-results" is_open={@is_open}/>
  if @is_open {
    <Dialog
      class="results"
      aria-label="Results"
      on.close={@is_open = false}
      on.pointerdown={stray_presses.note_dialog_press(event)}
    >
      <Rescued game={game} hints_used={hints_used}/>
      <Chart avalanches={game.avalanches}/>
      <footer>
        <button class="ghost" on.click={@is_open = false}>"Close"</button>
        if game.rescued().size < game.toys.size {
          <button on.click={demonstration.begin()}>"Show me how"</button>
        }
        <button on.click={session.play_again()}>"Try again"</button>
        <button class="primary" on.click={address.open_next()}>"Next heap"</button>
      </footer>
    </Dialog>
  }
}

view Rescued(game: Game, hints_used: Int) {
  live rescued = game.rescued()

  <hgroup>
    <h2 tabindex="-1" autofocus>
      "{@rescued.size} of {game.toys.size} toys rescued"
      if hints_used > 0 { ", with {hints_used.with_noun("hint", "hints")}" }
    </h2>
    <p>{verdict(@rescued.size)}</p>
  </hgroup>
  <ul>
    for toy in @rescued {
      <li class="rescued">
        <ToyIcon kind={toy.kind}/><b>{toy.kind.name}</b><small>"rescued"</small>
      </li>
    }
    for toy in game.toys if not @rescued.has(toy) {
      <li class="missed">
        <ToyIcon kind={toy.kind}/><b>{toy.kind.name}</b><small>{fate(toy, game)}</small>
      </li>
    }
  </ul>
}

fn fate(toy: Toy, game: Game) -> Str {
  if toy.was_found { return "buried again" }
  if toy.is_showing(game.heap) { "peeking out" } else { "still buried" }
}
