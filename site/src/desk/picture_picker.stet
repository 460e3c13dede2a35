// Chooses a picture: an engraving for a story or an emblem for a greeting, or a photo of one's own.
import icons { Icon }
import uploads { FileButton }
import widgets/toasts
import ../press/lists
import ../press/paper {
  Emblem, Engraving, Greeting, Heading, Paper, Picture, Shape, Snapshot, Source, Story,
}
import ../sheet/blocks
import ./album { Album }
import ./fields { HeadingField }
import ./photos
import ./work

const engraving_shape = 66

fn illustrate(edit story: Story, source: Source, shape: Shape) {
  story.picture = Picture { source, shape, caption: story.picture?.caption else "" }
}

fn choose(id: Int, source: Source, shape: Shape) {
  work.revise_story(id, story => illustrate(edit story, source, shape))
}

fn write_caption(id: Int, caption: Heading) {
  work.revise_story(
    id,
    story => if edit story.picture is some(picture) { picture.caption = caption },
    in_run: "caption {id}",
  )
}

type Owner = story(id: Int) | greeting(id: Int)

fn attach(edit paper: Paper, owner: Owner, key: Str, shape: Shape) {
  match owner {
    :story(id) =>
      lists.revise(edit paper.stories, id, story => illustrate(edit story, :photo(key), shape))
    :greeting(id) => lists.revise(edit paper.greetings, id, greeting => {
      greeting.picture = :snapshot(Snapshot { photo: key, shape })
    })
  }
}

action add_photo(owner: Owner, file: File) {
  queue if running

  side = if owner is :story(_) { photos.story_side } else { photos.greeting_side }
  photo = await photos.shrink(file, side) else return toasts.show(
    "That file couldn’t be read as a picture. Try a JPEG or a PNG.",
    kind: :error,
  )

  key = "{Clock.now().ms()}-{Random.below(1_000_000)}"
  addition = Album { photos: Map.of([key], it => (it, photo.address)) }
  if not work.change_with(addition, paper => attach(edit paper, owner, key, photo.shape)) {
    toasts.show("This browser has no room for another photo.", kind: :error)
  }
}

pub view StoryPicturePicker(story: Story) {
  live chosen = story.picture?.source

  <div class="picker" role="group" aria-label="Picture">
    <span class="title">"Picture"</span>
    <button
      class="small"
      aria-pressed={@chosen is none}
      on.click={work.revise_story(story.id, it => it.picture = none)}
    >
      "None"
    </button>
    for engraving in Engraving.all {
      source = Source.engraving(engraving)
      <button
        class="thumbnail"
        aria-pressed={@chosen == source}
        on.click={choose(story.id, source, engraving_shape)}
      >
        <img src={blocks.engraving_address(engraving)} alt="Engraving of a {engraving.name}"/>
      </button>
    }
    <PhotoButton owner={:story(story.id)} has_photo={@chosen is some(:photo(_))}/>
  </div>
  if story.picture is some(picture) {
    <HeadingField label="Caption" text={picture.caption} on.write={write_caption(story.id, value)}/>
  }
}

pub view GreetingPicturePicker(greeting: Greeting) {
  <div class="picker emblems" role="group" aria-label="Picture">
    <span class="title">"Picture"</span>
    <button
      class="small"
      aria-pressed={greeting.picture is none}
      on.click={work.revise_greeting(greeting.id, it => it.picture = none)}
    >
      "None"
    </button>
    for emblem in Emblem.all {
      <button
        class="icon"
        aria-label="Emblem: {emblem.name}"
        aria-pressed={greeting.emblem() == emblem}
        on.click={work.revise_greeting(greeting.id, it => it.picture = :emblem(emblem))}
      >
        <Icon name={blocks.drawing(emblem)}/>
      </button>
    }
    <PhotoButton owner={:greeting(greeting.id)} has_photo={greeting.snapshot() is not none}/>
  </div>
}

view PhotoButton(owner: Owner, has_photo: Bool) {
  <FileButton
    class="photo"
    accept="image/*"
    multiple={false}
    on.files={for file in value { add_photo(owner, file) }}
  >
    <Icon name={icons.image_plus}/>
    if has_photo { "Use a different photo" } else { "Use a photo of your own" }
  </FileButton>
}
