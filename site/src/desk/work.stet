// The paper that's being made. Each change to it is saved at once, and can be undone.
import extra/undo
import widgets/toasts
import ../press/editing
import ../press/edition { Edition, compose }
import ../press/frame { Area }
import ../press/lists
import ../press/paper { Dials, Greeting, Paper, Story }
import ./album { Album }
import ./saving { paper_slot }

live saved = paper_slot(on.outside_change: forget_history())

var history = undo.History<Paper>.new(max_steps: 100)

// The field or the dial that was changed last. A run of changes to one is a single step to undo.
var run: Text? = none

pub live current = @saved.value
pub live printed = compose(album.with_true_shapes(@current))
pub live can_undo = @history.can_undo()
pub live can_redo = @history.can_redo()

pub fn change(make_change: pure fn(edit Paper), in_run: Str? = none) {
  before = copy @current
  @saved.change(paper => editing.apply(edit paper, make_change))
  record_step(before, in_run)
}

// Returns false, and changes nothing, if the browser has no room for the paper with these photos.
pub fn change_with(photos: Album, make_change: pure fn(edit Paper)) -> Bool {
  try_step(photos, paper => editing.apply(edit paper, make_change))
}

// Another paper isn't an edit to this one, so its pins stay in force or waiting as they were. It's
// refused as in `change_with`.
pub fn switch_to(other: Paper, photos: Album) -> Bool {
  try_step(photos, paper => {
    paper = other
    editing.drop_stray_pins(edit paper)
  })
}

fn try_step(photos: Album, make_change: pure fn(edit Paper)) -> Bool {
  before = copy @current
  is_made = @saved.try_change(make_change, photos)
  if is_made { record_step(before, none) }
  is_made
}

fn record_step(before: Paper, in_run: Str?) {
  if @current == before { return }
  if in_run is none or @run != in_run { @history.record(before) }
  @run = in_run.map(name => Text(name))
}

pub fn revise_story(id: Int, make_change: pure fn(edit Story), in_run: Str? = none) {
  change(paper => lists.revise(edit paper.stories, id, make_change), in_run)
}

pub fn revise_greeting(id: Int, make_change: pure fn(edit Greeting), in_run: Str? = none) {
  change(paper => lists.revise(edit paper.greetings, id, make_change), in_run)
}

// What's typed next is a new step, even in the same field.
pub fn end_run() { @run = none }

pub fn step_back() {
  var paper = copy @current
  if @history.undo(edit paper) { restore(paper) }
}

pub fn step_forward() {
  var paper = copy @current
  if @history.redo(edit paper) { restore(paper) }
}

fn restore(paper: Paper) {
  @run = none
  @saved.set(paper)
  if not album.are_stored(album.photos_in(paper)) {
    toasts.show("This browser has no room to keep the photos. Save a copy as a file.", kind: :error)
  }
}

// Another tab has changed the paper, and an undo here would erase its work.
fn forget_history() {
  @history.clear()
  @run = none
}

pub fn turn(dial: Str, dials: Dials) { change(paper => paper.dials = dials, in_run: dial) }

// Two shuffles can find the same layout, so this tries a few until one looks different.
pub fn reshuffle() {
  shown = copy @printed
  var trial = album.with_true_shapes(@current), has_moved = false
  editing.reshuffle(edit trial, shown, trial.shuffle)
  for _ in 0..6 {
    trial.shuffle +%= 1
    has_moved = placements(compose(trial)) != placements(shown)
    if has_moved { break }
  }

  shuffle = trial.shuffle
  change(paper => editing.reshuffle(edit paper, shown, shuffle))
  if not has_moved {
    toasts.show("No other layout turned up, so only the fillers have changed.")
  }
}

fn placements(edition: Edition) -> List<Area> {
  edition.articles.flat_map(article => article.pieces.map(piece => piece.area))
}
