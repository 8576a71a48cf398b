// The frame around every screen, and the keys that work on all of them.
import extra/term_ui as ui
import extra/tui { Key, Run }
import ./app { App }
import ./help_view
import ./lesson { Lesson }
import ./level { Level }
import ./palette
import ./play_view
import ./save_file { Saving }
import ./search { Search }
import ./solver
import ./win_view
import ./wording

// The least that holds the largest map beside the panel.
const min_columns = 80
const min_rows = 22

// It has to fit after the longest top line, since the largest map leaves no row free.
const unsaved_warning = "{wording.not_saved}!"

const help_closers: List<Key> = [:char(' '), :enter, :escape, :char('?')]

// This runs again after every key, so change the state only inside a handler. A key whose job
// may be slow just sets `search`. The caller has to run that, and hold other keys back meanwhile.
pub fn show(edit state: App, edit search: Search?, saving: Saving = :off) {
  // A search can take seconds, and no key is read until this returns, not even q.
  claim solver.solve never called

  ui.with_size((columns, rows) => {
    if columns < min_columns or rows < min_rows {
      if saving is :failed(_) { ui.text(unsaved_warning, style: palette.warning) }
      ui.text("Enlarge the terminal to {min_columns} by {min_rows}, or press q to quit.")
    } else if state.shows_help {
      show_help(edit state, saving)
    } else {
      show_map(edit state, edit search, saving)
    }
  })

  if ui.is_pressed(:char('q')) { ui.quit() }
}

fn show_help(edit state: App, saving: Saving) {
  help_view.show(saving)
  for key in help_closers {
    if ui.is_pressed(key) { state.shows_help = false }
  }
}

fn show_map(edit state: App, edit search: Search?, saving: Saving) {
  // Every key answers the question about restarting, and then goes on to do its usual job.
  ui.intercept_keys(event => {
    state.answer_restart(is_yes: event is :key(:char('y'), :plain))
    false
  })

  words = Lesson(state.level, state.game, state.challenge_here())
  header(state, words, saving)
  if state.game.is_won() {
    win_view.show(state.game, edit state.shows_races, words.takeaway, way_back(state))
  } else {
    play_view.show(edit state.game, words.advice, way_back(state), state.asks_to_restart)
    if ui.is_pressed(:char('h')) { search = Search(:hint) }
  }

  if edit search is some(under_way) { under_way.show_notice() }

  if ui.is_pressed(:char('r')) { state.request_restart() }
  if ui.is_pressed(:char('n')) { search = Search(:next_map) }
  if ui.is_pressed(:char('p')) { search = Search(:previous_map) }
  if ui.is_pressed(:char('c')) { search = Search(:another_county) }
  if ui.is_pressed(:char('?')) { state.shows_help = true }
}

fn header(state: App, words: Lesson, saving: Saving) {
  place = "Map {state.level.number()} of {Level.all.size}"
  ui.styled_text([
    Run { text: "{place}: {words.title}", style: palette.strong },
    Run { text: "  {state.county_name()}, seed {state.seed}", style: palette.faint },
    Run {
      text: if saving is :failed(_) { "  {unsaved_warning}" } else { "" },
      style: palette.warning,
    },
  ])
  ui.label("Goal: {words.goal}", style: palette.strong)
}

// Tells a student who has left the class's counties how to rejoin them.
fn way_back(state: App) -> Text? {
  if state.seed == state.run_seed { none } else { "n and p go back to seed {state.run_seed}." }
}
