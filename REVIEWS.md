# Reviews

## 2027-01-09, after "Let one story have its own loudness"

Two bugs were found, and neither loses a word. Each case starts from the sample, at Headlines 6,
1927 and 5 columns. Sizes and places are in tenths of a millimeter.

### What was tried

- 13,200 generated papers with photos, greetings and mixed Loudness, each put through ten steps of
  pinning, turning, ranking and reshuffling. All passed the checks in edition.tests.
- Every pair of the sample's pins, at every stop of Headlines and of Columns.
- In Chromium, on the built site: the lead's face, size and color by its own number against the
  dial's in all five periods, and PDFs on A4, US Letter and landscape. Also Undo's keys, a second
  tab, a rotated photo, and a store full of photos that was replaced, undone, saved and opened.
- Files that were cut short, empty or had a bad Loudness, control characters, other scripts, and
  pasted text that looks like headlines and bylines.
- 100,000 words, 300 stories and 300 greetings. Each loads, and follows a dial, in under 2 s.

### Bugs

**1. A pinned story is sent across the page, though it fits much nearer.** README.md says that if
the dials change under a pin, "the story keeps to the nearest place that it fits".

- *Input:* pin "Husband Braces for Weekday Supervision" and then "Giant Cake Crosses Town Under
  Escort", which is at the foot of the page, at (871, 1981). Turn Headlines to 5.
- *Right answer:* the cake stays near the foot. It fits whole and just as wide one column to the
  right, at (1262, 1962), which is 39 mm away, clear of the other pin, and leaves the lead room.
- *What it did:* the cake went 143 mm up, to the top of the page, at (871, 556). The lead, which had
  been there, began halfway down and was broken into three parts. The list gave no warning.

The lead's own pin does the same. Pin "Cat Not Consulted" and then "Margaret Retires at Last", and
turn Headlines to 8. The lead goes from the top to the foot, at (90, 1823), and it does so too if
it's given Loudness 8 instead. At Headlines 5 it's moved a column, and the list says "No room for
its pin". At both stops it would fit whole at its own top left corner, four columns wide.

**2. A lesser headline has taller capitals than a greater one in Cyrillic.** SPEC.md says that a
less important story never gets a larger headline, and README.md that this includes the height of
its capitals.

- *Input:* turn Period to 1888, and change the fourth story's headline to "Наши гости тут".
- *Right answer:* no story below it has taller capitals.
- *What it did:* stories 4 to 8 all have size 50, but the fourth is drawn in another, much thinner
  font. In Chromium its capitals are 33 tall, and those of the four below it are 37.

### For the owner to decide

These follow from what README.md says or leaves open, but could hurt a user.

- **One quiet story shrinks all below it.** At Headlines 11, Loudness 1 on the second story takes
  the six below it from between 94 and 64 down to 37. That's the ticket's "In Loving Memory". They
  still shrink, to 40, if the quiet story has no headline at all.
- **A higher Loudness may do nothing, or shrink a headline.** "Cat Not Consulted" is 48 at every
  number, so a low-ranked "It's a Girl!" can only gain capitals. The cake is 84 at 7, and 73 at 8.
- **Lines of a Cyrillic headline run together.** With "Дедушке девяносто Йошкар Ёлка Йод" as the
  lead at Headlines 9, the two lines touch, and the last Д cuts into the subheading.
- **Pasted news can follow the dialog's advice and still lose its headlines.** A headline is joined
  to the story before it if its text begins with a small letter, as in "eBay will never be the
  same", or if that story has no text. News that's all in small letters becomes one untitled story.
  The words are kept, and the dialog's list shows what was found.
- **Unused photos don't make way for words.** After 20 photos filled the store, **Start a blank
  paper** left them there, with 137 KB free. A longer paste got "Your changes couldn't be saved on
  this device", and was gone after a reload.
- **A masthead that's written before any story is replaced without a question,** as is the guest
  book's title. Undo brings them back until a reload.
