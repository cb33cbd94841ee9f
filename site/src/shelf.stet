// The list of toys beside the picture.
import ./heap { Heap }
import ./session
import ./toy { Toy }
import ./toy_art { ToyIcon }

pub view Shelf() {
  live game = session.rested

  <section>
    <h2 id="toys-clear">"{@game.clear_toys().size} of {@game.toys.size} toys clear"</h2>
    <ol class="shelf">
      for i, toy in @game.toys { <ToyRow number={i + 1} toy={toy} heap={@game.heap}/> }
    </ol>
  </section>
}

view ToyRow(number: Int, toy: Toy, heap: Heap) {
  live is_clear = toy.is_clear(heap)
  live is_known = toy.is_known(heap)

  <li class.clear={@is_clear} class.lost={toy.was_found and not @is_clear}>
    <div class="portrait" aria-hidden="true">
      if @is_known { <ToyIcon kind={toy.kind}/> } else { "?" }
    </div>
    <p>
      <strong>
        "{number}. " if @is_known { {toy.kind.name} } else { "hidden" }
      </strong>
      <small>{condition(toy, heap)}</small>
    </p>
    <div class="cover" aria-hidden="true">
      for i, grains in toy.cover(heap) key i { <i class.sandy={grains > 0}></i> }
    </div>
  </li>
}

fn condition(toy: Toy, heap: Heap) -> Text {
  depth = "{toy.depth(heap).with_noun("grain", "grains")} deep"
  if toy.is_clear(heap) { return "Clear of sand" }
  if toy.was_found { return "Buried again, {depth}" }
  if toy.is_showing(heap) { "Peeking out, {depth}" } else { depth }
}
