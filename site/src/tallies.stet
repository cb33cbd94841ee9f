// The counts of pebbles and of grains.
import ./game { throws_per_game }
import ./session
import ./take_back_button { TakeBackButton }

pub view Pebbles() {
  live left = throws_per_game - session.pebbles_thrown

  <section class="hand">
    <h2 id="pebbles-left">"{@left.with_noun("pebble", "pebbles")} left"</h2>
    <div class="pebbles" aria-hidden="true">
      for number in 1..=throws_per_game {
        <span class="pebble" class.thrown={number > @left}></span>
      }
    </div>
    if not session.is_demo { <TakeBackButton/> }
  </section>
}

pub view Grains() {
  live heap = session.game.heap

  <dl class="grains" aria-label="Grains of sand">
    <div><dt>"on the heap"</dt><dd>{@heap.grain_count().with_commas()}</dd></div>
    <div><dt>"spilled"</dt><dd>{@heap.spilled.with_commas()}</dd></div>
    <div><dt>"grains in all"</dt><dd>{@heap.starting_count.with_commas()}</dd></div>
  </dl>
}
