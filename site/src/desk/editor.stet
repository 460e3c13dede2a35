// The forms for a story and for the masthead. The page is set again at every key.
import ../press/lists
import ../press/paper { Loudness, Masthead, Story }
import ./fields { HeadingField }
import ./listing { FormButtons }
import ./picture_picker { StoryPicturePicker }
import ./stories
import ./work

pub view StoryEditor(story: Story) {
  fn revise(field: Str, revised: Story) {
    work.revise_story(story.id, it => it = revised, in_run: "{field} {story.id}")
  }

  <div class="stack editor">
    <FormButtons kind={:story} id={story.id} title={stories.title_of(story)}/>
    <HeadingField
      id="headline"
      label="Headline"
      text={story.headline}
      on.write={revise("headline", Story { ..story, headline: value })}
    />
    <HeadingField
      label="Subheading"
      text={story.subheading}
      on.write={revise("subheading", Story { ..story, subheading: value })}
    />
    <HeadingField
      label="Byline"
      placeholder="By Our Own Correspondent"
      text={story.byline}
      on.write={revise("byline", Story { ..story, byline: value })}
    />
    <label>
      "Story"
      <textarea
        value={story.body}
        on.input={revise("body", Story { ..story, body: value })}
      ></textarea>
    </label>
    <Importance id={story.id}/>
    <LoudnessField
      loudness={story.loudness}
      on.choose={revise("loudness", Story { ..story, loudness: value })}
    />
    <p class="muted">{stories.whereabouts(story.id)}</p>
    <StoryPicturePicker story={story}/>
  </div>
}

view Importance(id: Int) {
  live rank = lists.position_of(work.current.stories, id) else 0

  fn choose(chosen: Size) {
    story = id
    work.change(paper => lists.move_to(edit paper.stories, story, chosen))
  }

  <label>
    "Importance"
    <select value={@rank} on.change={choose(value)}>
      for choice in 0..work.current.stories.size {
        <option value="{choice}">
          if choice == 0 { "The lead story" } else { "Number {choice + 1}" }
        </option>
      }
    </select>
  </label>
}

view LoudnessField(loudness: Loudness?, on.choose: Loudness?) {
  <label>
    "Loudness"
    <select value={loudness} on.change={on.choose(value)}>
      <option value="">"Follows the dial"</option>
      for number in 1..=11 { <option value="{number}">"{number}"</option> }
    </select>
  </label>
  if loudness is not none {
    <small class="muted">
      "This headline is never larger than those above it in the list, and those below it shrink if they must."
    </small>
  }
}

pub view MastheadEditor() {
  live masthead = work.current.masthead

  fn revise(field: Str, revised: Masthead) {
    work.change(paper => paper.masthead = revised, in_run: field)
  }

  <div class="stack">
    <HeadingField
      label="Name of the paper"
      text={@masthead.name}
      on.write={revise("name", Masthead { ..@masthead, name: value })}
    />
    <HeadingField
      label="Motto"
      text={@masthead.motto}
      on.write={revise("motto", Masthead { ..@masthead, motto: value })}
    />
    <HeadingField
      label="Place"
      text={@masthead.place}
      on.write={revise("place", Masthead { ..@masthead, place: value })}
    />
    <HeadingField
      label="Date"
      text={@masthead.date}
      on.write={revise("date", Masthead { ..@masthead, date: value })}
    />
  </div>
}
