import ./controls { StancePicker }
import ./shelf { Shelf }
import ./stage { Stage }
import ./tallies { Grains, Pebbles }

view Page() {
  <main>
    <header>
      <hgroup>
        <h1>"One Pebble, " <span>"One Avalanche"</span></h1>
        <p>"Uncover six toys in ten throws, without burying the ones you’ve found."</p>
      </hgroup>
    </header>
    <div class="play">
      <Stage/>
      <StancePicker/>
    </div>
    <aside>
      <Pebbles/>
      <Shelf/>
      <Grains/>
    </aside>
  </main>
}
