// The photos. They're saved apart from the paper, which is small and is saved at every key.
// saving.stet says when.
import json { Json }
import storage
import ../press/paper { Paper, Shape, Source }
import ./photos

// Each photo is a `data:` address, under its key.
pub data Album is Json { photos: Map<Text, Text> = Map() }

live saved = storage.slot("album", Album {}, shows_notice: false)

// These have been taken out of the browser's store to make room. Undo may still want them.
var spare = Album {}

pub live stored = @saved.value

live known = joined(@spare, @stored)

live addresses =
  Map.of(@known.photos.keys(), key => (key, Url.picture(@known.photos.get(key) else "")))

pub fn address(key: Str) -> Url? { try @addresses.get(key) }

// Older papers have every taller photo's shape as 135, and every flatter one's as 40.
pub fn with_true_shapes(take paper: Paper) -> Paper {
  for edit story in paper.stories {
    if edit story.picture is some(picture) and picture.shape is 40 | 135 {
      picture.shape = measure(picture.source) else picture.shape
    }
  }

  paper
}

fn measure(source: Source) -> Shape? {
  :photo(key) = source else return none
  photos.shape_at(try @known.photos.get(key))
}

fn joined(take album: Album, additions: Album) -> Album {
  for key, photo in additions.photos { album.photos[key] = photo }
  album
}

fn keys_in(paper: Paper) -> Set<Text> {
  var keys = Set<Text>()
  for story in paper.stories {
    if story.picture?.source is some(:photo(key)) { keys.add(key) }
  }

  for greeting in paper.greetings {
    if greeting.snapshot() is some(snapshot) { keys.add(snapshot.photo) }
  }

  keys
}

pub fn used_by(paper: Paper, take album: Album) -> Album {
  keys = keys_in(paper)
  album.photos.retain((key, _) => keys.has(key))
  album
}

// The photos that a paper needs, whether they're stored, set aside or new.
pub fn photos_in(paper: Paper, new_photos: Album = Album {}) -> Album {
  used_by(paper, joined(@known, new_photos))
}

// A paper that has no photos loses nothing by an album that can't be read.
pub fn is_unreadable_for(paper: Paper) -> Bool {
  @saved.is_unreadable and not keys_in(paper).is_empty()
}

pub fn are_stored(album: Album) -> Bool {
  album.photos.all((key, photo) => @stored.photos.get(key) == photo)
}

// Stores these photos in place of all others. Returns false if there's no room, and `stored` then
// has them although the browser hasn't, so the caller has to put the old ones back.
pub fn store(album: Album) -> Bool {
  @saved.set(album)
  not @saved.has_failed
}

pub fn set_aside(album: Album) { @spare = joined(@spare, album) }
