// A game's avalanches, from tiny to enormous.
import ./avalanche { Avalanche, Magnitude, smallest_first }
import ./grid { box_cells }

// The scale is logarithmic, so that a trickle still shows beside a collapse. Its top is the whole
// heap.
fn height_percent(cells: Int) -> F64 {
  (100.0 * F64(cells).log1p() / F64(box_cells.size).log1p()).round_to(1)
}

pub view Chart(avalanches: [Avalanche]) {
  <figure class="chart">
    <figcaption>
      <strong>"Your avalanches, smallest first"</strong>
      <span class="muted">"Cells that gave way, on a log scale"</span>
    </figcaption>
    <div class="plot">
      for magnitude in Magnitude.all {
        <div
          class="band"
          aria-hidden="true"
          style.bottom="{height_percent(magnitude.least_cells)}%"
        >
          {magnitude.name}
        </div>
      }
      <div class="axis" aria-hidden="true">"throw"</div>
      <ol>
        for avalanche in smallest_first(avalanches) { <Bar avalanche={avalanche}/> }
      </ol>
    </div>
  </figure>
}

view Bar(avalanche: Avalanche) {
  live magnitude = avalanche.magnitude()?.name else "no slide"
  live cells = avalanche.cells.with_noun("cell", "cells")

  <li
    data-magnitude={@magnitude}
    aria-label="Throw {avalanche.throw_number}: {@cells}, {@magnitude}"
    style.height="{height_percent(avalanche.cells)}%"
  >
    <b>"{avalanche.cells}"</b>
    <small>"{avalanche.throw_number}"</small>
  </li>
}
