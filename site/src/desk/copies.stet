// Starts a paper afresh, saves it as a file with its photos, and opens such a file.
import json { Json }
import widgets/toasts
import ../press/paper { Masthead, Paper }
import ../sample
import ../sheet/album { Album }
import ./desk
import ./work

data PaperFile is Json { paper: Paper, album: Album }

fn begin(paper: Paper, news: Str) {
  desk.show_list()
  work.switch_to(paper)
  toasts.show("{news} Undo brings back what you had.")
}

pub fn begin_blank() {
  masthead = Masthead { name: "The Family Times" }
  begin(Paper { masthead, dials: work.current.dials }, "Here’s a blank paper.")
}

pub fn begin_sample() { begin(sample.retirement(), "Here’s the sample.") }

pub fn save() {
  contents = json.encode(PaperFile { paper: work.current, album: album.photos_in(work.current) })
  Files.download(Files.from_bytes("front-page.json", "application/json", contents))
}

pub action open(file: File) {
  queue if running

  text = await Files.read_text(file) else ""
  match read_file(text) {
    none => toasts.show("That isn’t a paper that was saved from this page.", kind: :error)
    some(found) => if album.save_for(found.paper, found.album) {
      begin(found.paper, "Opened {Files.name(file)}.")
    } else {
      toasts.show("This browser has no room for that paper’s photos.", kind: :error)
    }
  }
}

// Stories are numbered from 1, and a new one's id is above all the others.
const largest_id = 1_000_000_000

fn read_file(text: Str) -> PaperFile? {
  file = try json.try_decode<PaperFile>(text)
  ids = file.paper.stories.map(story => story.id)
  if Set.of(ids).size == ids.size and ids.all(id => id <= largest_id) { file } else { none }
}
