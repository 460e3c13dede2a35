// Starts a paper afresh, saves it as a file with its photos, and opens such a file. It asks before
// it replaces someone's work.
import json { Json }
import widgets/dialog { AlertDialog }
import widgets/toasts
import ../press/paper { Choices, Masthead, Paper }
import ../sample
import ./album { Album }
import ./desk
import ./work

data PaperFile is Json { paper: Paper, album: Album }

type Replacement = blank_paper | sample_paper | opened(name: Text, file: PaperFile)

// Nothing of this is saved, not even its photos, until the question has been answered.
var asked: Replacement? = none

pub live is_asking = @asked is not none

pub fn begin_blank() { offer(:blank_paper) }

pub fn begin_sample() { offer(:sample_paper) }

pub fn save() {
  contents = json.encode(PaperFile { paper: work.current, album: album.photos_in(work.current) })
  Files.download(Files.from_bytes("front-page.json", "application/json", contents))
}

pub action open(file: File) {
  queue if running

  text = await Files.read_text(file) else ""
  match read_file(text) {
    none => toasts.show("That isn’t a paper that was saved from this page.", kind: :error)
    some(found) => offer(:opened(Files.name(file), found))
  }
}

fn offer(take replacement: Replacement) {
  if has_own_work(work.current) { @asked = replacement } else { replace_with(replacement) }
}

fn has_own_work(paper: Paper) -> Bool {
  given = sample.retirement()
  is_changed = paper.stories != given.stories or paper.masthead != given.masthead
  not paper.greetings.is_empty() or (is_changed and not paper.stories.is_empty())
}

fn replace_with(replacement: Replacement) {
  match replacement {
    :blank_paper => {
      masthead = Masthead { name: "The Family Times" }
      blank = Paper { masthead, greetings: [], choices: Choices {}, dials: work.current.dials }
      begin(blank, "Here’s a blank paper.")
    }
    :sample_paper => begin(sample.retirement(), "Here’s the sample.")
    :opened(name, file) => begin(file.paper, "Opened {name}.", photos: file.album)
  }
}

fn begin(paper: Paper, news: Str, photos: Album = Album {}) {
  if not work.switch_to(paper, photos) {
    return toasts.show("This browser has no room for that paper’s photos.", kind: :error)
  }

  desk.show_list()
  toasts.show("{news} Undo brings back what you had.")
}

pub view ReplaceDialog() {
  fn accept(saves_copy: Bool) {
    replacement = @asked.take() else return
    if saves_copy { save() }
    replace_with(replacement)
  }

  if @asked is some(asked) {
    <AlertDialog class="replace" aria-label="Replace your paper?" on.close={@asked = none}>
      <h2>"Replace your paper?"</h2>
      <p>
        match asked {
          :blank_paper => "A blank paper"
          :sample_paper => "The sample"
          :opened(name, _) => "The one in {name}"
        }
        " will take its place. Undo can bring yours back, but only until you leave or reload this page."
      </p>
      <footer>
        <button autofocus on.click={@asked = none}>"Cancel"</button>
        <button on.click={accept(false)}>"Replace"</button>
        <button class="primary" on.click={accept(true)}>"Save a copy and replace"</button>
      </footer>
    </AlertDialog>
  }
}

// Stories and greetings are each numbered from 1, and a new one's id is above all the others.
const largest_id = 1_000_000_000

fn read_file(text: Str) -> PaperFile? {
  file = try json.try_decode<PaperFile>(text)
  (stories, greetings) =
    (file.paper.stories.map(it => it.id), file.paper.greetings.map(it => it.id))
  if are_sound(stories) and are_sound(greetings) { file } else { none }
}

fn are_sound(ids: [Int]) -> Bool {
  Set.of(ids).size == ids.size and ids.all(id => id <= largest_id)
}
