// Finds the stories in a piece of pasted text. It only guesses what each line is for: every word
// ends up in some story, in the order that it came.
import unicode
import ./paper { Heading, Story, story_reading }
import ./typed { joins_at_gap, lines_of, nothing_reads_empty, reading, trim }

pub const most_headline_words = 12

pub fn stories_in(text: Str) -> List<Story> {
  claim result.flat_map(story => story_reading(story)) == reading(text)

  lines = trimmed_lines(text)
  var stories = List<Story>(), story = Story { id: 0 }
  proof nothing_reads_empty()
  for i, line in lines {
    invariant stories.flat_map(done => story_reading(done)) + story_reading(story)
      == lines[..i].flat_map(done => reading(done))

    if line.is_empty() { continue }
    may_begin = story.is_blank()
      or (lines[i - 1].is_empty()
        and not story.body.is_empty()
        and not is_sign_off(line, lines[i + 1..]))
    if may_begin and as_headline(line, lines[i + 1..]) is some(headline) {
      if not story.is_blank() { stories.push(story) }
      story = Story { id: 0, headline }
    } else {
      add_line(edit story, line, lines.get(i + 1) else "")
    }
  }

  if not story.is_blank() { stories.push(story) }
  stories
}

fn trimmed_lines(text: Str) -> List<Text> {
  claim result.flat_map(line => reading(line)) == reading(text)

  lines = lines_of(text)
  var trimmed = List<Text>()
  for i, line in lines {
    invariant trimmed.flat_map(done => reading(done)) == lines[..i].flat_map(done => reading(done))

    trimmed.push(trim(line))
  }

  trimmed
}

fn as_headline(line: Str, below: [Text]) -> Heading? {
  claim if result is some(headline) { headline == line }

  (next, after_next) = (below.get(0) else "", below.get(1) else "")

  // A byline may begin with a small letter, without going on from the line above.
  as_heading(line, if as_byline(next, after_next) is none { next } else { "" })
}

// At the end of a line, any quotation mark is a closing one. German closes with English's opening.
const sign_off_endings = [
  "!", "?", ")", "\"", "'", "”", "’", "“", "‘", "»", "«", "›", "‹", "」", "』",
]

// A line such as "We love you!" looks like a headline, but has nothing of its own to head.
fn is_sign_off(line: Str, below: [Text]) -> Bool {
  if not sign_off_endings.any(ending => line.ends_with(ending)) { return false }
  gap = below.find_where(it => not it.is_empty()) else return true
  gap > 0
    and as_headline(below[gap], below[gap + 1..]) is not none
    and as_byline(below[gap], below.get(gap + 1) else "") is none
}

// A heading is short, and is neither a sentence nor the start of one that runs on to the next line.
fn as_heading(line: Str, next: Str) -> Heading? {
  claim if result is some(heading) { heading == line }

  is_sentence = [".", ",", ":", ";", ".”", ".\""].any(ending => line.ends_with(ending))
  if is_sentence or is_run_on(next) or unicode.words(line).size > most_headline_words {
    return none
  }

  Heading.of(line)
}

fn as_byline(line: Str, next: Str) -> Heading? {
  claim if result is some(byline) { byline == line }

  if line.first_bytes(3).equals_no_case_ascii("by ") { as_heading(line, next) } else { none }
}

fn is_run_on(line: Str) -> Bool {
  for first in line.chars { return unicode.is_lower(first) }
  false
}

fn add_line(edit story: Story, line: Str, next: Str) {
  claim story_reading(story) == story_reading(old story) + reading(line)

  proof nothing_reads_empty()
  may_be_byline = story.body.is_empty() and story.byline.is_empty()
  if may_be_byline and as_byline(line, next) is some(byline) {
    story.byline = byline
  } else if story.body.is_empty() {
    story.body = line
  } else {
    // Either way there's white space between the lines, so no two words run together.
    proof joins_at_gap(story.body, ' ', line)
    proof joins_at_gap(story.body, '\n', line)
    story.body += if is_run_on(line) { " {line}" } else { "\n{line}" }
  }
}
