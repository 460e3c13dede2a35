// The panel where the news is written.
import widgets/tabs
import ./choices { FillerChoices }
import ./editor { MastheadEditor, StoryEditor }
import ./greeting_editor { GreetingEditor }
import ./greetings { GreetingList }
import ./listing
import ./stories { StoryList }
import ./work

table Tab   | label: Str {
  stories   | "Stories"
  greetings | "Greetings"
  masthead  | "Masthead"
}

var chosen = Tab.stories

pub fn show_story(id: Int) {
  @chosen = :stories
  listing.open(:story, id)
}

pub fn show_greeting(id: Int) {
  @chosen = :greetings
  listing.open(:greeting, id)
}

pub fn show_list() {
  @chosen = :stories
  listing.forget(:greeting)
  listing.leave(:story)
}

pub fn show_masthead() { @chosen = :masthead }

pub view Desk() {
  <section class="desk" aria-label="Your news" on.focusin={work.end_run()}>
    <tabs.Tabs
      id="desk"
      aria-label="What to write"
      items={Tab.all}
      selected={@chosen}
      on.select={@chosen = value}
    >
      view label(it) { {it.label} }
    </tabs.Tabs>
    <tabs.Panel id="desk">
      if @chosen == :masthead {
        <MastheadEditor/>
      } else if @chosen == :greetings {
        if greetings.open_greeting is some(greeting) {
          <GreetingEditor key={greeting.id} greeting={greeting}/>
        } else {
          <GreetingList/>
          <FillerChoices/>
        }
      } else if stories.open_story is some(story) {
        <StoryEditor key={story.id} story={story}/>
      } else {
        <StoryList/>
      }
    </tabs.Panel>
  </section>
}
