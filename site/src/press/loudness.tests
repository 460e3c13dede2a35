// Tests whole editions in which stories have a loudness of their own.
import random
import ../sample
import ../testing/checks { check }
import ../testing/papers { crowded_paper, sample_at, tables, with_any_pins }
import ./editing
import ./edition { Edition, compose }
import ./paper { Dials, Era, Loudness, Paper }
import ./printing { Look }

fn looks(edition: Edition) -> List<Look> {
  edition.articles.map(article => article.pieces[0].lines[0].look)
}

fn sizes(edition: Edition) -> List<Int> { looks(edition).map(look => look.size) }

test "the lead can shout while the others don't" {
  (plain, own) = (check(sample_at(6, [])), looks(check(sample_at(6, [(1, 9)]))))
  expect (sizes(plain)[0], own[0].size) == (141, 260)
  expect own[0].font.face == :poster and own[0].font.is_capitals
  expect not own[1..].any(look => look.font.is_capitals)
}

test "the last story can be quiet on a loud page" {
  expect sizes(check(sample_at(11, []))) == [316, 133, 94, 94, 75, 75, 64, 64]
  expect sizes(check(sample_at(11, [(8, 1)]))) == [316, 133, 94, 94, 75, 75, 64, 42]
}

test "a quiet story holds down those below it, and none above" {
  expect sizes(check(sample_at(11, [(6, 1)]))) == [316, 133, 94, 94, 75, 42, 42, 42]
}

test "a loud story under a quiet lead has its own face, and capitals no taller than the lead's" {
  found = looks(check(sample_at(1, [(2, 11)])))
  expect found[1].font.face == :poster and found[1].font.is_capitals

  // The lead's capitals are 53.1 tall, and the poster's would be 53.2 at a size of 73.
  expect (found[0].size, found[1].size) == (81, 72)
}

test "one story at the far end of the dial from the rest keeps the rules, in every period" {
  set_time_limit(120s)
  (dial, number) = each((1, 11), (11, 1))
  var paper = sample_at(dial, [(each(1..=8), number)])
  paper.dials.era = each(Era.all)
  _ = check(paper)
}

test "stories that all have one number are set as at that stop, wherever the dial is" (
  seed: u32,
  dials: Dials,
  turned: Loudness,
) {
  set_time_limit(300s)
  plain = if seed % 2 == 0 { with_any_pins(seed, dials) } else { crowded_paper(seed, dials) }
  var own = Paper { ..plain, dials: Dials { ..dials, loudness: turned } }
  for edit story in own.stories { story.loudness = dials.loudness }
  expect compose(own).articles == compose(plain).articles
}

test "the rules hold under any mix of numbers" (seed: u32, dials: Dials) {
  set_time_limit(300s)
  var rng = random.new(seed)
  var paper = if seed % 2 == 0 { with_any_pins(seed, dials) } else { crowded_paper(seed, dials) }
  paper.greetings = tables(rng.below(4))
  for edit story in paper.stories { story.loudness = Loudness.of(rng.below(16)) }
  _ = check(paper)
}

test "changing a number brings the pins into force, as turning a dial does" {
  var paper = sample.retirement()
  editing.put_in(edit paper, compose(paper).pin_for(5) else panic("the cat isn't in front"))
  editing.apply(edit paper, it => it.stories[0].loudness = 7)
  expect check(paper).held == [5]
}
