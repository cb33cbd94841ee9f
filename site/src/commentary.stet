// The words under the picture, which say what the last throw did and what to do next.
import ./avalanche { Avalanche }
import ./game { Game }
import ./grid { box_cells }
import ./hint { Hint }
import ./pebble { Stance }
import ./toy { Kind }

pub const demo_headline = "Here’s one way to rescue them all."
pub const demo_detail = "It doesn’t count toward your best score."
pub const busy_headline = "There it goes…"
pub const taken_back_headline = "That throw was taken back."
pub const taken_back_detail = "You have the pebble again. Every throw from here is final."

pub fn headline(game: Game) -> Text {
  avalanche = game.avalanches.last() else return "Click or tap the sand to lob a pebble."
  magnitude = avalanche.magnitude() else return "Thud. The slope held."
  cells = avalanche.cells.with_noun("cell", "cells")
  if magnitude is :large | :enormous {
    "{magnitude.phrase}! {cells} gave way, {percent_of_heap(avalanche)}% of the heap."
  } else {
    "{magnitude.phrase}: {cells} gave way."
  }
}

fn percent_of_heap(avalanche: Avalanche) -> Int {
  (100 * avalanche.cells + box_cells.size / 2) / box_cells.size
}

pub fn detail(game: Game) -> Text {
  avalanche = game.avalanches.last()
    else return "Each flag marks a toy. The redder the sand, the closer it is to sliding."
  if game.clear_toys().size == game.toys.size and not game.is_over() {
    return "Every toy is clear! Now land the rest where they’ll do no harm."
  }

  toy_news(avalanche) else advice(game)
}

fn toy_news(avalanche: Avalanche) -> Text? {
  match (listed(avalanche.uncovered), listed(avalanche.buried)) {
    (some(found), some(lost)) => "You uncovered {found}, but buried {lost}."
    (some(found), none) => "You uncovered {found}."
    (none, some(lost)) => "Oh no, you buried {lost}."
    (none, none) => none
  }
}

fn listed(kinds: [Kind]) -> Text? {
  var names = kinds.map(kind => "the {kind.name}")
  last = try names.pop()
  if names.is_empty() { last } else { "{names.join(", ")} and {last}" }
}

const tips = [
  "A slide eats its way uphill, so try red sand just below a flag.",
  "The arrow shows where the grains will go. Stand elsewhere to turn it.",
  "A direct hit can knock the last few grains off a toy.",
]

fn advice(game: Game) -> Text {
  if game.is_over() { return "That was the last pebble." }
  tips[(game.avalanches.size - 1) % tips.size]
}

// A toy that's still hidden goes by the number on its flag.
pub fn toy_name(game: Game, index: Int) -> Text {
  toy = game.toys[index]
  if toy.is_known(game.heap) { "the {toy.kind.name}" } else { "toy {index + 1}" }
}

table standing(stance: Stance) -> Str {
  :left   => "on the left"
  :middle => "in the middle"
  :right  => "on the right"
}

pub fn hint_headline(hint: Hint) -> Text { "Hint: stand {standing(hint.pebble.stance)}." }

pub fn hint_detail(game: Game, hint: Hint) -> Text {
  name = toy_name(game, hint.toy)
  if hint.depth == 0 { return "A throw at the blue ring uncovers {name}." }
  "A throw at the blue ring leaves {name} at {hint.depth.with_noun("grain", "grains")} deep."
}
