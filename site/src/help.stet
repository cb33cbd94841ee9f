// The rules as the player reads them, and the key to the shading.
import icons { Icon }
import widgets/dialog { Dialog }
import widgets/shortcuts
import ./keys
import ./stray_presses

pub view Help() {
  var is_open = false

  <button
    class="ghost icon"
    aria-label="How to play"
    data-tip="How to play"
    on.click={@is_open = true}
  >
    <Icon name={icons.circle_question_mark}/>
  </button>
  if @is_open {
    <Dialog
      class="help"
      aria-label="Help"
      on.close={@is_open = false}
      on.pointerdown={stray_presses.note_dialog_press(event)}
    >
      <h2 tabindex="-1" autofocus>"How the heap works"</h2>
      <div class="stack"><Rules/></div>
      <details>
        <summary>"Playing by keyboard"</summary>
        <p>
          "Tab to the heap, and then use these keys. Tab on to reach “Take back”, and the numbered buttons for hints."
        </p>
        <shortcuts.Sheet commands={keys.commands}/>
      </details>
      <footer><button class="primary" on.click={@is_open = false}>"Got it"</button></footer>
    </Dialog>
  }
}

view Rules() {
  <p>
    <strong>"Lob a pebble. "</strong>
    "Click the sand, or drag a finger over it and let go. The pebble shoves up to 15 grains the way the arrow points."
  </p>
  <p>
    <strong>"Steep sand slides. "</strong>
    "A cell gives way when it stands over 10 grains above the one beside it, or 14 across a corner. That can set off its neighbors, and theirs."
  </p>
  <p>
    <strong>"Keep your finds clear. "</strong>
    "A toy is rescued only if all nine cells above it are clear after the tenth throw. Once it’s bared it lies on the surface, where one stray grain can cover it."
  </p>
  <p>
    <strong>"You can take back one throw. "</strong>
    "Once a game, “Take back” undoes your last throw and returns its pebble, with no penalty. The tenth is final, and hints stay spent."
  </p>
  <p>
    <strong>"You have three hints. "</strong>
    "Ask about a toy by the numbered buttons under your pebbles. Blue marks then show the throw near it that leaves it shallowest and buries no clear toy. Press “Throw it”, or throw as you like. A hint is spent once it’s shown, and is free to see again until your next throw. A game with any counts toward “With hints”, and not “Best”."
  </p>
  <p>
    <strong>"Every heap can be won. "</strong>
    "The same throws always do the same thing, so start over and try another way."
  </p>
}

pub view Legend() {
  <div class="legend" role="img" aria-label="Yellow sand is firm, and red sand is ready to slide">
    <span>"Firm"</span>
    <i></i>
    <span>"Ready to slide"</span>
  </div>
}
