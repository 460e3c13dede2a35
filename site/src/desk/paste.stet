// The dialog that takes several stories at once.
import widgets/dialog { Dialog }
import widgets/toasts
import ../press/editing
import ../press/pasted { most_headline_words, stories_in }
import ../sample
import ./stories { title_of }
import ./work

const example = """
  Twins Arrive Early
  Both are well, and already disagree.

  Grandpa Wins at Chess
  By Our Sports Reporter
  His opponent, 7, has asked for a rematch.
  """

// This outlasts the dialog, so that a stray click outside it doesn't lose what's been pasted.
var text = ""

pub view PasteDialog(on.close) {
  var replaces = work.current.stories == sample.retirement().stories
  live found = stories_in(@text)

  fn accept() {
    (additions, is_replacing) = (copy @found, @replaces)
    work.change(paper => editing.add_all(edit paper, additions, is_replacing))
    @text = ""
    on.close()
    if is_replacing and work.current.masthead.name == sample.retirement().masthead.name {
      toasts.show("Now give the paper a name of its own, under Masthead.")
    }
  }

  <Dialog class="paste" aria-label="Paste in your news" on.close={on.close()}>
    <form on.submit={accept()}>
      <h2>"Paste in your news"</h2>
      <label>
        "Your stories"
        <textarea
          autofocus
          aria-label="Your stories"
          placeholder={example}
          value={edit @text}
        ></textarea>
        <small>
          "Put each headline on a line of its own, with a blank line before it and no period after it."
          " It can have up to {most_headline_words} words."
        </small>
      </label>
      <ol class="found">
        for i, story in @found key i {
          <li>
            "{title_of(story)} "
            <small class="muted">{story.word_count().with_noun("word", "words")}</small>
          </li>
        }
      </ol>
      <label>
        <input type="checkbox" checked={edit @replaces}/>"Replace the stories that are there now"
      </label>
      <footer>
        <button type="button" on.click={on.close()}>"Cancel"</button>
        <button class="primary" disabled={@found.is_empty()}>
          "Set {@found.size.with_noun("story", "stories")}"
        </button>
      </footer>
    </form>
  </Dialog>
}
