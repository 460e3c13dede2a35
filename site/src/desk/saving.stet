// Keeps a paper in the browser. Its words and its photos are stored apart, but share the same room,
// so the old ones of either may be in the other's way. Every save takes these steps:
//
// 1. Write the words.
// 2. If they didn't fit, or a photo isn't stored yet, store just the photos that the paper needs.
// 3. If the words didn't fit, write them again.
//
// So a paper that fits by itself is saved, whatever was stored before.
import json
import storage
import widgets/toasts
import ../press/paper { Paper }
import ../sample
import ./album { Album }

// This is like a `storage.slot`, for a paper together with its photos.
pub helper paper_slot(on.outside_change) {
  live words = storage.slot("paper", sample.retirement(), on.outside_change: on.outside_change())

  pub live value = @words.value

  // The slot keeps a text that it can't read, under "paper.unread".
  task tell_of_unreadable_paper {
    run while @words.is_unreadable

    warn("The paper that this browser had stored couldn’t be read, so this is the sample.")
  }

  task tell_of_unreadable_photos {
    run while album.is_unreadable_for(@value)

    warn("The photos that this browser had stored couldn’t be read, so their frames are empty.")
  }

  // Changes the newest paper, which another tab may just have saved.
  pub fn change(make_change: pure fn(edit Paper), new_photos: Album = Album {}) {
    @words.change(make_change)
    finish_save(new_photos)
  }

  // Saves this paper, whatever is stored.
  pub fn set(paper: Paper) {
    @words.set(paper)
    finish_save(Album {})
  }

  // Steps 2 and 3. If either fails, the store gets back the photos that it had.
  fn finish_save(new_photos: Album) {
    needed = album.photos_in(@value, new_photos: new_photos)
    if not @words.has_failed and album.are_stored(needed) { return }

    old_photos = copy album.stored
    if needed == old_photos { return }
    if album.store(needed) and retry_words() {
      album.set_aside(old_photos)
    } else {
      _ = album.store(old_photos)
    }
  }

  // A slot keeps a change that it couldn't save, and an empty change saves it again. Unlike `set`,
  // that won't erase what another tab has saved meanwhile. Returns whether the words are saved.
  fn retry_words() -> Bool {
    if @words.has_failed {
      @words.change(_ => {})
    }

    not @words.has_failed
  }

  // Makes a change that brings new photos. If there's no room for them, it's taken back, and this
  // returns false.
  pub fn try_change(make_change: pure fn(edit Paper), new_photos: Album) -> Bool {
    // If what's shown was too long to be saved, the store has older words, which it needs back.
    (shown, may_be_refused) = (copy @value, not new_photos.photos.is_empty())
    last_saved = if may_be_refused and @words.has_failed { read_words() } else { none }

    change(make_change, new_photos: new_photos)
    if album.are_stored(album.used_by(@value, new_photos)) { return true }

    if not @words.has_failed and last_saved is some(paper) { @words.set(paper) }
    @words.change(paper => paper = shown)
    false
  }
}

fn read_words() -> Paper? { json.try_decode<Paper>(try Storage.get(:local, "paper")) }

// This stays until it's dismissed.
fn warn(text: Str) { toasts.show(text, kind: :warning, duration: 0s) }
