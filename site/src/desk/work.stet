// The paper that's being made. It's saved in the browser at each change, and changes can be undone.
import storage
import extra/undo
import widgets/toasts
import ../press/editing
import ../press/edition { Edition, compose }
import ../press/frame { Area }
import ../press/paper { Dials, Greeting, Paper, Story }
import ../sample
import ../sheet/album

live saved = storage.slot("paper", sample.retirement(), on.outside_change: forget_history())

var history = undo.History<Paper>.new(max_steps: 100)

// The field or the dial that was changed last. A run of changes to one is a single step to undo.
var run: Text? = none

pub live current = @saved.value
pub live printed = compose(album.with_true_shapes(@current))
pub live can_undo = @history.can_undo()
pub live can_redo = @history.can_redo()

// The slot keeps a text that it can't read, under "paper.unread".
task tell_of_unreadable_paper {
  run while @saved.is_unreadable

  warn("The paper that this browser had stored couldn’t be read, so this is the sample.")
}

task tell_of_unreadable_photos {
  run while album.is_unreadable_for(@current)

  warn("The photos that this browser had stored couldn’t be read, so their frames are empty.")
}

// This stays until it's dismissed.
fn warn(text: Str) { toasts.show(text, kind: :warning, duration: 0s) }

pub fn change(make_change: pure fn(edit Paper), in_run: Str? = none) {
  save_step(paper => editing.apply(edit paper, make_change), in_run)
}

// Another paper isn't an edit to this one, so its pins stay in force or waiting as they were.
pub fn switch_to(other: Paper) {
  save_step(paper => {
    paper = other
    editing.drop_stray_pins(edit paper)
  })
}

fn save_step(make_change: pure fn(edit Paper), in_run: Str? = none) {
  before = copy @current
  @saved.change(make_change)
  if @current == before { return }
  if in_run is none or @run != in_run { @history.record(before) }
  @run = in_run.map(name => Text(name))
}

pub fn revise(id: Int, make_change: pure fn(edit Story), in_run: Str? = none) {
  change(paper => editing.revise(edit paper, id, make_change), in_run)
}

pub fn revise_greeting(id: Int, make_change: pure fn(edit Greeting), in_run: Str? = none) {
  change(paper => editing.revise_greeting(edit paper, id, make_change), in_run)
}

// What's typed next is a new step, even in the same field.
pub fn end_run() { @run = none }

pub fn step_back() {
  var paper = copy @current
  if @history.undo(edit paper) { restore(paper) }
}

pub fn step_forward() {
  var paper = copy @current
  if @history.redo(edit paper) { restore(paper) }
}

fn restore(paper: Paper) {
  @run = none
  if not album.save_for(paper) {
    toasts.show("This browser has no room to keep the photos. Save a copy as a file.", kind: :error)
  }

  @saved.set(paper)
}

// Another tab has changed the paper, and an undo here would erase its work.
fn forget_history() {
  @history.clear()
  @run = none
}

pub fn turn(dial: Str, dials: Dials) { change(paper => paper.dials = dials, in_run: dial) }

// Two shuffles can find the same layout, so this tries a few until one looks different.
pub fn reshuffle() {
  shown = copy @printed
  var trial = album.with_true_shapes(@current), has_moved = false
  editing.reshuffle(edit trial, shown, trial.shuffle)
  for _ in 0..6 {
    trial.shuffle +%= 1
    has_moved = placements(compose(trial)) != placements(shown)
    if has_moved { break }
  }

  shuffle = trial.shuffle
  change(paper => editing.reshuffle(edit paper, shown, shuffle))
  if not has_moved {
    toasts.show("No other layout turned up, so only the fillers have changed.")
  }
}

fn placements(edition: Edition) -> List<Area> {
  edition.articles.flat_map(article => article.pieces.map(piece => piece.area))
}
