// The frame around every screen, and the keys that work on all of them.
import extra/term_ui as ui
import extra/tui { Key, Run }
import ./app { App, Search }
import ./help_view
import ./lesson { Lesson }
import ./level { Level }
import ./palette
import ./play_view
import ./save_file { Saving }
import ./solver
import ./win_view

// The least that holds the largest map beside the panel.
const min_columns = 80
const min_rows = 22

// It has to fit after the longest top line, since the largest map leaves no row free.
const unsaved_warning = "Work isn't saved!"

// A quicker search says nothing, so that the screen doesn't flicker.
const slow_search = 750ms

const help_closers: List<Key> = [:char(' '), :enter, :escape, :char('?')]

// This runs again after every key, so change the state only inside a handler.
pub fn show(edit state: App, saving: Saving = :off) {
  // A search can take seconds, and no key is read until this returns, not even q.
  claim solver.solve never called

  ui.with_size((columns, rows) => {
    if columns < min_columns or rows < min_rows {
      if saving is :failed(_) { ui.text(unsaved_warning, style: palette.warning) }
      ui.text("Enlarge the terminal to {min_columns} by {min_rows}, or press q to quit.")
    } else if state.shows_help {
      show_help(edit state, saving)
    } else {
      show_map(edit state, saving)
    }
  })

  if ui.is_pressed(:char('q')) { ui.quit() }
}

fn show_help(edit state: App, saving: Saving) {
  help_view.show(saving)
  for key in help_closers {
    if ui.is_pressed(key) { state.shows_help = false }
  }
}

fn show_map(edit state: App, saving: Saving) {
  ui.intercept_keys(event => {
    // A search holds back every key but q, and those such as Ctrl-C that aren't the game's.
    if state.search is not none {
      return event is not :key(:char('q'), :plain) | :key(_, :ctrl)
    }

    // Every key answers the question about restarting, and then goes on to do its usual job.
    state.answer_restart(is_yes: event is :key(:char('y'), :plain))
    false
  })

  words = Lesson(state.level, state.game, state.challenge)
  header(state, words, saving)
  if state.game.is_won() {
    win_view.show(state.game, edit state.shows_races, words.takeaway, way_back(state))
  } else if play_view.show(edit state.game, words.advice, way_back(state), state.asks_to_restart) {
    state.search = :hint
  }

  show_search(edit state)

  if ui.is_pressed(:char('r')) { state.request_restart() }
  if ui.is_pressed(:char('n')) { state.search = :next_map }
  if ui.is_pressed(:char('p')) { state.search = :previous_map }
  if ui.is_pressed(:char('c')) { state.search = :another_county }
  if ui.is_pressed(:char('?')) { state.shows_help = true }
}

table search_notice(search: Search) -> Str {
  :another_county or :next_map or :previous_map => "Looking for a county..."
  :hint                                         => "Looking for a hint..."
}

// The notice covers the line of keys, which do nothing for now. The largest map leaves no row free.
fn show_search(edit state: App) {
  search = state.search else return
  if ui.every("slow search", slow_search) { state.is_search_slow = true }
  if not state.is_search_slow { return }

  ui.overlay(:bottom_left, width: :fill, () => {
    ui.styled_text([
      Run { text: search_notice(search), style: palette.strong },
      Run { text: "  q quit", style: palette.faint },
    ])
  })
}

fn header(state: App, words: Lesson, saving: Saving) {
  place = "Map {state.level.number()} of {Level.all.size}"
  ui.styled_text([
    Run { text: "{place}: {words.title}", style: palette.strong },
    Run { text: "  {state.county_name()}, seed {state.seed}", style: palette.faint },
    Run {
      text: if saving is :failed(_) { "  {unsaved_warning}" } else { "" },
      style: palette.warning,
    },
  ])
  ui.label("Goal: {words.goal}", style: palette.strong)
}

// Tells a student who has left the class's counties how to rejoin them.
fn way_back(state: App) -> Text? {
  if state.seed == state.run_seed { none } else { "n and p go back to seed {state.run_seed}." }
}
