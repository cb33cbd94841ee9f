import site
import widgets/tooltips { Tooltips }
import ./address
import ./commentary
import ./controls { StancePicker, Toolbar }
import ./help { Legend }
import ./hint_buttons { Hints, ThrowIt }
import ./results { Results }
import ./session
import ./shelf { Shelf }
import ./sounds { Audio }
import ./stage { Stage }
import ./tallies { Grains, Pebbles }
import ./web_audio { WebAudio }

// The search is several times faster as Wasm, and only its worker has to download that.
const config = site.Config { wasm: ["site/src/hint_search"] }

with Audio = WebAudio {}

view Page() {
  <main>
    <header>
      <hgroup>
        <h1>"One Pebble, " <span>"One Avalanche"</span></h1>
        <p>"Uncover six toys in ten throws, without burying the ones you’ve found."</p>
      </hgroup>
      <Toolbar/>
    </header>
    <div class="play">
      <Stage/>
      <div class="caption">
        <div class="words">
          <Commentary/>
          if session.hint is not none { <ThrowIt/> }
        </div>
        if session.is_demo {
          <button class="primary" on.click={session.play_again()}>"My turn"</button>
        } else if session.rested.is_over() {
          <Results key={address.heap_number} game={session.rested} hints_used={session.hints_used}/>
        } else {
          <StancePicker/>
        }
      </div>
    </div>
    <aside>
      <Pebbles/>
      if not session.is_demo { <Hints/> }
      <Shelf/>
      <Legend/>
      <Grains/>
    </aside>
    <Tooltips/>
  </main>
}

view Commentary() {
  <p class="commentary" role="status">
    if session.is_demo {
      <strong>{commentary.demo_headline}</strong>
      <span class="muted">{commentary.demo_detail}</span>
    } else if session.is_busy {
      <strong>{commentary.busy_headline}</strong>
    } else if session.hint is some(hint) {
      <strong>{commentary.hint_headline(hint)}</strong>
      <span>{commentary.hint_detail(session.rested, hint)}</span>
    } else if session.has_just_taken_back {
      <strong>{commentary.taken_back_headline}</strong>
      <span class="muted">{commentary.taken_back_detail}</span>
    } else {
      <strong>{commentary.headline(session.rested)}</strong>
      <span class="muted">{commentary.detail(session.rested)}</span>
    }
  </p>
}
