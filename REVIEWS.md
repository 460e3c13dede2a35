# Reviews

The three bugs below have since been fixed. So have the cases about a shrinking headline, Cyrillic
and Vietnamese headlines, unused photos and a pasted sign-off. README.md gives the rest as limits.

## 2027-01-09, after "Let one story have its own loudness"

Two bugs were found, and neither loses a word. Each case starts from the sample, at Headlines 6,
1927 and 5 columns. Sizes and places are in tenths of a millimeter.

### What was tried

- 13,200 generated papers with photos, greetings and mixed Loudness, each put through ten steps of
  pinning, turning, ranking and reshuffling. All passed the checks in edition.tests.
- Every pair of the sample's pins, at every stop of Headlines and of Columns.
- In Chromium, on the built site: the lead's face, size and color by its own number against the
  dial's in all five periods, and PDFs on A4, US Letter and landscape. Also Undo's keys, a second
  tab, a rotated photo, and a store full of photos that was replaced, undone, saved and opened.
- Files that were cut short, empty or had a bad Loudness, control characters, other scripts, and
  pasted text that looks like headlines and bylines.
- 100,000 words, 300 stories and 300 greetings. Each loads, and follows a dial, in under 2 s.

### Bugs

**1. A pinned story is sent across the page, though it fits much nearer.** README.md says that if
the dials change under a pin, "the story keeps to the nearest place that it fits".

- *Input:* pin "Husband Braces for Weekday Supervision" and then "Giant Cake Crosses Town Under
  Escort", which is at the foot of the page, at (871, 1981). Turn Headlines to 5.
- *Right answer:* the cake stays near the foot. It fits whole and just as wide one column to the
  right, at (1262, 1962), which is 39 mm away, clear of the other pin, and leaves the lead room.
- *What it did:* the cake went 143 mm up, to the top of the page, at (871, 556). The lead, which had
  been there, began halfway down and was broken into three parts. The list gave no warning.

The lead's own pin does the same. Pin "Cat Not Consulted" and then "Margaret Retires at Last", and
turn Headlines to 8. The lead goes from the top to the foot, at (90, 1823), and it does so too if
it's given Loudness 8 instead. At Headlines 5 it's moved a column, and the list says "No room for
its pin". At both stops it would fit whole at its own top left corner, four columns wide.

**2. A lesser headline has taller capitals than a greater one in Cyrillic.** SPEC.md says that a
less important story never gets a larger headline, and README.md that this includes the height of
its capitals.

- *Input:* turn Period to 1888, and change the fourth story's headline to "Наши гости тут".
- *Right answer:* no story below it has taller capitals.
- *What it did:* stories 4 to 8 all have size 50, but the fourth is drawn in another, much thinner
  font. In Chromium its capitals are 33 tall, and those of the four below it are 37.

### For the owner to decide

These follow from what README.md says or leaves open, but could hurt a user.

- **One quiet story shrinks all below it.** At Headlines 11, Loudness 1 on the second story takes
  the six below it from between 94 and 64 down to 37. That's the ticket's "In Loving Memory". They
  still shrink, to 40, if the quiet story has no headline at all.
- **A higher Loudness may do nothing, or shrink a headline.** "Cat Not Consulted" is 48 at every
  number, so a low-ranked "It's a Girl!" can only gain capitals. The cake is 84 at 7, and 73 at 8.
- **Lines of a Cyrillic headline run together.** With "Дедушке девяносто Йошкар Ёлка Йод" as the
  lead at Headlines 9, the two lines touch, and the last Д cuts into the subheading.
- **Pasted news can follow the dialog's advice and still lose its headlines.** A headline is joined
  to the story before it if its text begins with a small letter, as in "eBay will never be the
  same", or if that story has no text. News that's all in small letters becomes one untitled story.
  The words are kept, and the dialog's list shows what was found.
- **Unused photos don't make way for words.** After 20 photos filled the store, **Start a blank
  paper** left them there, with 137 KB free. A longer paste got "Your changes couldn't be saved on
  this device", and was gone after a reload.
- **A masthead that's written before any story is replaced without a question,** as is the guest
  book's title. Undo brings them back until a reload.

## 2027-01-09, a second look at the same code

One more bug was found. It loses photos, but only when the browser's store is nearly full. The two
bugs above weren't tried again.

### What was tried

All of it was in Chromium, on the built site.

- The sample's first 1, 2, 3, 4 and 8 stories at all 275 settings of the dials, for cut words, empty
  fillers and a needless second page. Also 1,500 generated papers, whose words were read back from
  the SVG. None was lost, repeated or cut.
- About 6,000 steps through the controls: pinning, reshuffling, turning, rewriting, deleting,
  striking out and **Make it ours**, with Undo, Redo and reloads. No reshuffle moved a pinned story.
- A tab that was frozen, or left and reached by Back, while another changed the paper. A store that
  was blocked or full, the same file opened twice, and a file whose photo is a web address, which
  isn't fetched.
- Typing past each limit with an input method, a dial let go outside its knob, screens from 320
  pixels wide, and the count of a PDF's pages with a dialog or a menu open.
- Long mastheads, ß, ligatures, Greek, Vietnamese and Hebrew, 59 pins, and a word of 150,000
  letters. No turn of a dial took a second.

### Bugs

**1. Undo after Open can lose all of a paper's photos.** README.md says that Undo takes back a
replacement and gives back what there was, photos included.

- *Input:* add photos to the greetings of a short paper until one is refused. Here 25 went in, with
  47 KB of the store left, and all survived a reload. **Open** a paper that has one photo and more
  text than that, here 11,000 words, and choose **Replace**. Press Undo, and reload.
- *Right answer:* the first paper with its 25 photos, since it fitted the store a moment before.
- *What it did:* Undo showed the photos, with "This browser has no room to keep the photos. Save a
  copy as a file", which was gone within ten seconds. The store then had 5.0 MB free, but the photos
  weren't saved, even after more typing. After the reload all 25 frames were empty, with no notice.

A saved copy of the first paper is likewise refused while the second is open, with "This browser has
no room for that paper's photos". The same file opens after **Start a blank paper**.

### For the owner to decide

- **A short last paragraph in pasted news costs the next story its headline.** Paste "Margaret
  Retires / She left on Friday. // We love you, Grandma! // Twins Arrive Early / Both are well.",
  where / is a new line and // a blank one. The second story is headed "We love you, Grandma!", and
  the twins' headline becomes its text. The same happens with "(See the photo.)" and "‘I have
  enjoyed every day of it.’", though the dialog says that a headline has no period after it.
- **Hebrew can read out of order.** README.md says that right-to-left text isn't catered for, but the
  page doesn't. In a line of Hebrew with "Ray" in the middle, the two halves change places, and a
  headline's "!" is printed before its last line's words.
- **"There's room to spare" is said while news is on page 2.** In the sample, delete the cake, give
  the letter a picture that's 9 wide by 16 high, and turn to 2 columns and Headlines 8. Fillers get
  31% of the front page, and the advice is to try louder headlines or another picture.
- **Vietnamese headlines mix thick and thin letters.** With "Mừng Thọ Bà Nội" as the lead at
  Headlines 9, the Ừ, Ọ and Ộ are far thinner than the rest.
- **Clicking a dial's name turns it.** The first letter of "Headlines" turns it to 1, and the last to
  11. Two separate turns of a dial are one step of Undo, so the setting between them is skipped.
- **Print runs off a window that's 769 to 837 pixels wide,** which is an upright tablet's width. It
  can be reached by scrolling sideways or zooming out.
