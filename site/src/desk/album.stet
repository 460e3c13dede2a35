// The photos. They're saved apart from the paper, which is small and is saved at every key.
import json { Json }
import storage
import ../press/paper { Paper, Shape, Source }
import ./photos

// Each photo is a `data:` address, under its key.
pub data Album is Json { photos: Map<Text, Text> = Map() }

live saved = storage.slot("album", Album {}, shows_notice: false)

// These have been taken out of the browser's store to make room. Undo may still want them.
var set_aside = Album {}

live known = joined(@set_aside, @saved.value)

live addresses =
  Map.of(@known.photos.keys(), key => (key, Url.picture(@known.photos.get(key) else "")))

pub fn address(key: Str) -> Url? { try @addresses.get(key) }

// Older papers have every taller photo's shape as 135, and every flatter one's as 40.
pub fn with_true_shapes(take paper: Paper) -> Paper {
  for edit story in paper.stories {
    if edit story.picture is some(picture) and picture.shape is 40 | 135 {
      picture.shape = measure(picture.source) else picture.shape
    }
  }

  paper
}

fn measure(source: Source) -> Shape? {
  :photo(key) = source else return none
  photos.shape_at(try @known.photos.get(key))
}

fn has_photo(paper: Paper, key: Str) -> Bool {
  paper.stories.any(story => story.picture?.source == Source.photo(key))
    or paper.greetings.any(greeting => greeting.snapshot()?.photo == key)
}

fn joined(take album: Album, additions: Album) -> Album {
  for key, photo in additions.photos { album.photos[key] = photo }
  album
}

fn used_by(paper: Paper, take album: Album) -> Album {
  album.photos.retain((key, _) => has_photo(paper, key))
  album
}

// A paper that has no photos loses nothing by an album that can't be read.
pub fn is_unreadable_for(paper: Paper) -> Bool {
  @saved.is_unreadable
    and (paper.stories.any(story => story.picture?.source is some(:photo(_)))
      or paper.greetings.any(greeting => greeting.snapshot() is not none))
}

pub fn photos_in(paper: Paper) -> Album { used_by(paper, @known) }

// The paper has one of these photos, and the store doesn't.
pub fn lacks_any_of(additions: Album, paper: Paper) -> Bool {
  additions.photos.any(
    (key, photo) => @saved.value.photos.get(key) != photo and has_photo(paper, key)
  )
}

// The paper has a photo that's new, or that was taken out of the store.
pub fn is_unsaved_for(paper: Paper, additions: Album) -> Bool {
  lacks_any_of(additions, paper)
    or @set_aside.photos.any((key, _) => not @saved.value.photos.has(key) and has_photo(paper, key))
}

// Saves the photos that `paper` has in place of any others, and then calls `save_words`. If there's
// no room for either, the store gets back the photos that it had.
pub fn save_for(paper: Paper, additions: Album, save_words: fn() -> Bool) {
  (before, wanted) = (copy @saved.value, used_by(paper, joined(@known, additions)))
  if wanted == before { return }

  @saved.set(wanted)
  if @saved.has_failed or not save_words() {
    // A slot keeps what it couldn't save, which would otherwise be taken for saved.
    @saved.set(before)
  } else {
    @set_aside = joined(@set_aside, before)
  }
}
