// The pictures. Photos are saved apart from the paper, which is small and is saved at every key.
import json { Json }
import storage
import ../press/paper { Paper, Source }

// Each photo is a `data:` address, under its key. The oldest come first.
pub data Album is Json { photos: Map<Text, Text> = Map() }

// A few photos that no story has any more are kept, so that Undo can bring them back.
const spares = 4

live saved = storage.slot("album", Album {}, shows_notice: false)

live addresses = Map.of(
  @saved.value.photos.keys(),
  key => (key, Url.picture(@saved.value.photos.get(key) else "")),
)

pub fn address(source: Source) -> Url? {
  match source {
    :engraving(engraving) => "/drawings/{engraving.name}.svg"
    :photo(key) => try @addresses.get(key)
  }
}

pub fn of_story(paper: Paper, id: Int) -> Url? {
  story = try paper.stories.first_where(story => story.id == id)
  address((try story.picture).source)
}

fn has_photo(paper: Paper, key: Str) -> Bool {
  paper.stories.any(story => story.picture?.source == Source.photo(key))
}

pub fn photos_in(paper: Paper) -> Album {
  var used = copy @saved.value
  used.photos.retain((key, _) => has_photo(paper, key))
  used
}

// Returns false if the browser has no room. The photos that `paper` has are all kept.
pub fn add(additions: Album, paper: Paper) -> Bool {
  @saved.change(album => {
    unused = album.photos.keys().filter(key => not has_photo(paper, key))
    dropped = unused[..max(unused.size - spares, 0)]
    album.photos.retain((key, _) => not dropped.has(key))
    for key, photo in additions.photos { album.photos[key] = photo }
  })

  not @saved.has_failed
}
