// The rules and the keys. It's the first screen, and ? brings it back.
import extra/term_ui as ui
import ./election { voters_per_cell }
import ./palette
import ./save_file { Saving }
import ./wording

const story = [
  "Gold has fewer voters than Purple, but you draw the lines.",
  "Every cell holds {voters_per_cell} voters: ● for Gold and ○ for Purple. Heavy lines divide the "
    + "cells into equal districts, each of which elects one seat. The party with more votes in a "
    + "district wins it, and a tied district goes to neither.",
  "Trade a cell of one district for a cell of its neighbor, anywhere along their border. Each "
    + "district has to stay in one piece, and touching at a corner doesn't count.",
]

const keys = [
  "arrows  move the cursor                  r  restart this county (y confirms)",
  "Space   pick up a cell, or trade for it  n  next map, with the starting seed",
  "Esc     put the cell down                p  previous map, with that seed",
  "u       undo a trade                     c  another county for this map only",
  "h       hint                             s  after a win, races or maps",
]

table quit_key(saving: Saving) -> Str {
  :off       => "q       quit. Until then, every county stays as you left it."
  :saved     => "q       quit. Next time, every county will be as you left it."
  :failed(_) => "q       try once more to save, and quit"
}

pub fn show(saving: Saving) {
  ui.column(gap: 1, padding: (2, 1), () => {
    ui.label("Draw the Districts", style: palette.party(:gold))
    for paragraph in story { ui.text(paragraph, width: :fixed(76)) }
    ui.text("{keys.join("\n")}\n{quit_key(saving)}")
    ui.row(gap: 1, () => {
      ui.label("Press Space to play.", style: palette.strong)
      match saving {
        :off => ui.label("Nothing is saved unless you start with --save FILE.")
        :saved => ui.label("Each change is saved to your file as you make it.")
        :failed(reason) => ui.label("{wording.not_saved}: {reason}", style: palette.warning)
      }
    })
  })
}
