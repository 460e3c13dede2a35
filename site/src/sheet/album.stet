// The pictures. Photos are saved apart from the paper, which is small and is saved at every key.
import codec
import json { Json }
import storage
import ../press/paper { Paper, Shape, Source, shape_of }

// Each photo is a `data:` address, under its key. The oldest come first.
pub data Album is Json { photos: Map<Text, Text> = Map() }

// A few photos that no story has any more are kept, so that Undo can bring them back.
const spares = 4

live saved = storage.slot("album", Album {}, shows_notice: false)

live addresses = Map.of(
  @saved.value.photos.keys(),
  key => (key, Url.picture(@saved.value.photos.get(key) else "")),
)

pub fn address(source: Source) -> Url? {
  match source {
    :engraving(engraving) => "/drawings/{engraving.name}.svg"
    :photo(key) => try @addresses.get(key)
  }
}

pub fn of_story(paper: Paper, id: Int) -> Url? {
  story = try paper.stories.first_where(story => story.id == id)
  address((try story.picture).source)
}

// Older papers have every taller photo's shape as 135, and every flatter one's as 40.
pub fn with_true_shapes(take paper: Paper) -> Paper {
  for edit story in paper.stories {
    if edit story.picture is some(picture) and picture.shape is 40 | 135 {
      picture.shape = measure(picture.source) else picture.shape
    }
  }

  paper
}

// Reads a photo's shape from its JPEG header, which is in the first few kilobytes.
fn measure(source: Source) -> Shape? {
  :photo(key) = source else return none
  encoded = try (try @saved.value.photos.get(key)).strip_prefix("data:image/jpeg;base64,")
  jpeg = try codec.from_base64(encoded.first_bytes(8000))

  // Each segment begins with a marker and a length, and the one that's marked ffc0 has the size.
  var at = 2
  while try jpeg.be16(at) != 0xffc0 { at += 2 + Int(try jpeg.be16(at + 2)) }
  (height, width) = (try jpeg.be16(at + 5), try jpeg.be16(at + 7))
  if width > 0 { shape_of(width, height) } else { none }
}

fn has_photo(paper: Paper, key: Str) -> Bool {
  paper.stories.any(story => story.picture?.source == Source.photo(key))
}

pub fn photos_in(paper: Paper) -> Album {
  var used = copy @saved.value
  used.photos.retain((key, _) => has_photo(paper, key))
  used
}

// Returns false if the browser has no room. The photos that `paper` has are all kept.
pub fn add(additions: Album, paper: Paper) -> Bool {
  @saved.change(album => {
    unused = album.photos.keys().filter(key => not has_photo(paper, key))
    dropped = unused[..max(unused.size - spares, 0)]
    album.photos.retain((key, _) => not dropped.has(key))
    for key, photo in additions.photos { album.photos[key] = photo }
  })

  not @saved.has_failed
}
