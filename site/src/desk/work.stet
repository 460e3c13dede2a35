// The paper that's being made. It's saved in the browser at each change, and changes can be undone.
import json
import storage
import extra/undo
import widgets/toasts
import ../press/editing
import ../press/edition { Edition, compose }
import ../press/frame { Area }
import ../press/paper { Dials, Greeting, Paper, Story }
import ../sample
import ./album { Album }

live saved = storage.slot("paper", sample.retirement(), on.outside_change: forget_history())

var history = undo.History<Paper>.new(max_steps: 100)

// The field or the dial that was changed last. A run of changes to one is a single step to undo.
var run: Text? = none

pub live current = @saved.value
pub live printed = compose(album.with_true_shapes(@current))
pub live can_undo = @history.can_undo()
pub live can_redo = @history.can_redo()

// The slot keeps a text that it can't read, under "paper.unread".
task tell_of_unreadable_paper {
  run while @saved.is_unreadable

  warn("The paper that this browser had stored couldn’t be read, so this is the sample.")
}

task tell_of_unreadable_photos {
  run while album.is_unreadable_for(@current)

  warn("The photos that this browser had stored couldn’t be read, so their frames are empty.")
}

// This stays until it's dismissed.
fn warn(text: Str) { toasts.show(text, kind: :warning, duration: 0s) }

pub fn change(make_change: pure fn(edit Paper), in_run: Str? = none) {
  _ = save_step(paper => editing.apply(edit paper, make_change), Album {}, in_run)
}

// Returns false, and changes nothing, if the browser has no room for the paper with these photos.
pub fn change_with(photos: Album, make_change: pure fn(edit Paper)) -> Bool {
  save_step(paper => editing.apply(edit paper, make_change), photos)
}

// Another paper isn't an edit to this one, so its pins stay in force or waiting as they were. It's
// refused as in `change_with`.
pub fn switch_to(other: Paper, photos: Album) -> Bool {
  save_step(paper => {
    paper = other
    editing.drop_stray_pins(edit paper)
  }, photos)
}

fn save_step(make_change: pure fn(edit Paper), photos: Album, in_run: Str? = none) -> Bool {
  before = copy @current
  last_saved = if @saved.has_failed and not photos.photos.is_empty() { read_stored() } else { none }
  @saved.change(make_change)
  finish_saving(photos)
  if album.lacks_any_of(photos, @current) {
    // If the paper from before is too long to be saved, the store needs the one that it had.
    if not @saved.has_failed and last_saved is some(paper) { @saved.set(paper) }
    @saved.change(paper => paper = before)
    return false
  }

  if @current == before { return true }
  if in_run is none or @run != in_run { @history.record(before) }
  @run = in_run.map(name => Text(name))
  true
}

fn read_stored() -> Paper? { json.try_decode<Paper>(try Storage.get(:local, "paper")) }

// This follows each save of the words, which share the browser's room with the photos. If the words
// were saved, the old ones are out of the photos' way. If not, they're tried again once the old
// photos are out of theirs. So a paper that fits by itself is saved, whatever was stored before.
fn finish_saving(photos: Album) {
  if @saved.has_failed or album.is_unsaved_for(@current, photos) {
    album.save_for(@current, photos, () => {
      // Unlike `set`, this won't erase what another tab has saved meanwhile.
      if @saved.has_failed {
        @saved.change(_ => {})
      }

      not @saved.has_failed
    })
  }
}

pub fn revise(id: Int, make_change: pure fn(edit Story), in_run: Str? = none) {
  change(paper => editing.revise(edit paper, id, make_change), in_run)
}

pub fn revise_greeting(id: Int, make_change: pure fn(edit Greeting), in_run: Str? = none) {
  change(paper => editing.revise_greeting(edit paper, id, make_change), in_run)
}

// What's typed next is a new step, even in the same field.
pub fn end_run() { @run = none }

pub fn step_back() {
  var paper = copy @current
  if @history.undo(edit paper) { restore(paper) }
}

pub fn step_forward() {
  var paper = copy @current
  if @history.redo(edit paper) { restore(paper) }
}

fn restore(paper: Paper) {
  @run = none
  @saved.set(paper)
  finish_saving(Album {})
  if album.is_unsaved_for(paper, Album {}) {
    toasts.show("This browser has no room to keep the photos. Save a copy as a file.", kind: :error)
  }
}

// Another tab has changed the paper, and an undo here would erase its work.
fn forget_history() {
  @history.clear()
  @run = none
}

pub fn turn(dial: Str, dials: Dials) { change(paper => paper.dials = dials, in_run: dial) }

// Two shuffles can find the same layout, so this tries a few until one looks different.
pub fn reshuffle() {
  shown = copy @printed
  var trial = album.with_true_shapes(@current), has_moved = false
  editing.reshuffle(edit trial, shown, trial.shuffle)
  for _ in 0..6 {
    trial.shuffle +%= 1
    has_moved = placements(compose(trial)) != placements(shown)
    if has_moved { break }
  }

  shuffle = trial.shuffle
  change(paper => editing.reshuffle(edit paper, shown, shuffle))
  if not has_moved {
    toasts.show("No other layout turned up, so only the fillers have changed.")
  }
}

fn placements(edition: Edition) -> List<Area> {
  edition.articles.flat_map(article => article.pieces.map(piece => piece.area))
}
