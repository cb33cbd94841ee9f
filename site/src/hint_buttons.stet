// Asking for a hint, and taking it.
import ./aim
import ./commentary
import ./game { Game }
import ./questions
import ./session
import ./stray_presses

pub view Hints() {
  live game = session.rested

  <section>
    <h2 id="hints-left">"{session.hints_left.with_noun("hint", "hints")} left"</h2>
    <div class="asks" role="group" aria-labelledby="hints-left">
      for i, toy in @game.toys {
        name = if toy.is_known(@game.heap) { ", the {toy.kind.name}" } else { "" }
        <button
          aria-label="Ask about toy {i + 1}{name}"
          class.paid={questions.has_paid_for(i)}
          class.showing={session.hint?.toy == i}
          disabled={not questions.can_ask(i)}
          on.click={if not stray_presses.repeats_dialog_press(event) { questions.ask(i) }}
        >
          "{i + 1}"
        </button>
      }
    </div>
    <p id="hint-status" role="status">
      match questions.latest {
        some(:looking(toy)) => {
          <span class="spinner" aria-hidden="true"></span>
          "Looking for a throw for {commentary.toy_name(@game, toy)}…"
        }
        some(:no_throw(toy)) => "{no_hint(@game, toy)}"
        some(:could_not_look) => "The page couldn’t look. Check your connection, and ask again."

        // This would otherwise be read out after every answer.
        none => <span class="muted" aria-hidden="true">{invitation(@game)}</span>
      }
    </p>
  </section>
}

fn no_hint(game: Game, toy: Int) -> Text {
  help = if game.is_last_pebble() { "uncovers" } else { "helps" }
  "No safe throw nearby {help} {commentary.toy_name(game, toy)}, so no hint was spent."
}

fn invitation(game: Game) -> Str {
  if game.is_over() or game.clear_toys().size == game.toys.size {
    return "There’s nothing to ask about now."
  }

  if session.hints_left > 0 { return "Stuck? Ask about a toy by its number." }
  for toy in 0..game.toys.size {
    if questions.has_paid_for(toy) { return "The blue ones are free to see again." }
  }

  "You’re on your own now."
}

pub view ThrowIt() {
  fn take_hint(event: PointerEvent) {
    if stray_presses.repeats_dialog_press(event) { return }
    if session.hint?.pebble is some(pebble) {
      aim.stand_at(pebble.stance)
      session.make(:throw(pebble))
    }

    // The button goes with the hint, and would take the focus with it.
    Window.focus("scene")
  }

  <button class="throw-it" on.click={take_hint(event)}>"Throw it"</button>
}
