// Chooses a story's picture: one of the engravings, or a photo of one's own.
import icons { Icon }
import uploads { FileButton }
import widgets/toasts
import ../press/editing
import ../press/paper { Engraving, Heading, Picture, Shape, Source, Story }
import ../sheet/album { Album }
import ./editor { HeadingField }
import ./photos
import ./work

const engraving_shape = 66

fn illustrate(edit story: Story, source: Source, shape: Shape) {
  story.picture = Picture { source, shape, caption: story.picture?.caption else "" }
}

fn choose(id: Int, source: Source, shape: Shape) {
  work.revise(id, story => illustrate(edit story, source, shape))
}

fn write_caption(id: Int, caption: Heading) {
  work.revise(
    id,
    story => if edit story.picture is some(picture) { picture.caption = caption },
    in_run: "caption {id}",
  )
}

action add_photo(id: Int, file: File) {
  queue if running

  photo = await photos.shrink(file) else return toasts.show(
    "That file couldn’t be read as a picture. Try a JPEG or a PNG.",
    kind: :error,
  )

  key = "{Clock.now().ms()}-{Random.below(1_000_000)}"
  var illustrated = copy work.current
  editing.revise(edit illustrated, id, story => illustrate(edit story, :photo(key), photo.shape))
  if album.save_for(illustrated, Album { photos: Map.of([key], it => (it, photo.address)) }) {
    choose(id, :photo(key), photo.shape)
  } else {
    toasts.show("This browser has no room for another photo.", kind: :error)
  }
}

pub view PicturePicker(story: Story) {
  live chosen = story.picture?.source

  <div class="picker" role="group" aria-label="Picture">
    <span class="title">"Picture"</span>
    <button
      class="small"
      aria-pressed={@chosen is none}
      on.click={work.revise(story.id, it => it.picture = none)}
    >
      "None"
    </button>
    for engraving in Engraving.all {
      source = Source.engraving(engraving)
      <button
        class="thumbnail"
        aria-pressed={@chosen == source}
        on.click={choose(story.id, source, engraving_shape)}
      >
        <img src={album.address(source)} alt="Engraving of a {engraving.name}"/>
      </button>
    }
    <FileButton
      class="photo"
      accept="image/*"
      multiple={false}
      on.files={for file in value { add_photo(story.id, file) }}
    >
      <Icon name={icons.image_plus}/>
      if @chosen is some(:photo(_)) { "Use a different photo" } else { "Use a photo of your own" }
    </FileButton>
  </div>
  if story.picture is some(picture) {
    <HeadingField label="Caption" text={picture.caption} on.write={write_caption(story.id, value)}/>
  }
}
