# The Family Front Page

Paste in your own news, turn a dial from sober to sensational, and a newspaper front page regrows
around it. It's for a retirement, a reunion or anything else that deserves a keepsake.

    stet run --watch    # serves it at http://127.0.0.1:8080
    stet release        # writes the site to site/dist

It's written in Stet, whose pages are experimental, and it has only been tried in Chromium.

## Using it

1. **Paste in news** or **Write a story**. Drag the stories into order of importance. Each can have
   a subheading, a byline, and an engraving or a photo. Name the paper under **Masthead**.
2. Under **Greetings**, add the family's good wishes and snapshots, which fill the holes. Click an
   advertisement or the weather, or Tab to it, to **Strike out** or **Make it ours**. The switches
   for the invented fillers are under the greetings.
3. Turn the dials: how loudly the headlines shout (1 to 11), the period (1888 to 2020) and the
   columns (2 to 6). A story follows the Headlines dial unless its form gives it a **Loudness**.
4. **Pin** the stories that you like where they are, and **Reshuffle** the rest.
5. **Print** on A4 or US Letter, or to a PDF.

The paper stays in your browser, and nothing is sent anywhere. Undo takes back the last 100 changes,
until you reload or change the paper in another tab. Each visit to a field is one change. The
**Paper** menu saves a copy as a file, which **Open** reads.

**Open**, **Start a blank paper** and **Bring back the sample** ask before they replace a paper, and
offer to save a copy of it first. Cancel or Escape changes nothing, photos included, and Undo takes
back a replacement. They always ask if the paper has a greeting. Otherwise they don't if it has no
stories, or if its stories and masthead are just the sample's, whatever its dials, pins and choices
of fillers. A story with a Loudness is no longer just the sample's. A file that isn't a paper is
refused without asking.

Greetings, their photos and the choices of fillers belong to the paper. A blank paper and the sample
have no greetings and every choice as at first, and pasting news leaves them alone.

If the stored paper can't be read, the page shows the sample, with a notice that stays until it's
dismissed and isn't printed. The unreadable text is kept, and is copied to the key `paper.unread` at
the next change. There's a like notice if the paper's photos can't be read.

## The rules

A page is a grid of columns and rows, and a row is one line of text. A *block* is a rectangle of it
that holds a story or a part of one.

The proofs are about the layout that's worked out, and not about the controls or the drawing. For
every rule, it's only tested that the controls pass on what's typed and chosen, and that the SVG
draws each line once, at its place and size. It's also only tested that a layout is always found, on
generated papers and on the widest headings allowed.

**Every word appears exactly once and in order.** What doesn't fit is continued on page 2, and on
further pages if there's that much. The parts are joined by a letter, as in "Continued on page 2
(A)", since a repeated headline would repeat its words. If a story jumps more than once within a
page, the later jumps are numbered, as in "(A-2)".

On one page, each part of a story begins lower than the part before, or level with it and to its
right, whatever is pinned.

- *Proved:* every story that has a word or a picture is printed, and the lines of its blocks, taken
  in turn, spell exactly the words that were typed: headline, subheading, caption, byline and then
  text. A word is whatever lies between white space, and only the white space may change. Each block
  is on one of the paper's pages. It's on a later one than the block before, or else its top is
  lower, or level and to the right. No two stories take the same part of a page, and all are within
  its grid.
- *Proved:* the stories that are found in pasted text have exactly its words, in order. Adding them
  to the paper keeps those and the words that were there, unless you ask to replace them, and
  ranking loses no story.
- *Only tested:* where the lines fall, and the notices. Each tested paper is read by position, down
  one column and then the next, and each notice has to lead to just one block. No line or picture
  may touch another, a filler, a margin, or a corner that its story gave up.
- *Only tested:* which pasted lines are taken for headlines and bylines, and that a word is only cut
  between two letters where it's too wide for its line, and in a headline never if it has 35
  characters or fewer.
- *Only tested:* that the masthead's words are all printed.

**A pasted sign-off stays with its story.** A line that ends in "!", "?", ")" or a closing quotation
mark is text of the story before it, if there is one, when it stands between blank lines and is
followed by another headline or by nothing. A byline isn't a headline.

- *Only tested,* on drawn stories with any number of sign-offs.
- *Limits:* the rule goes by how the next line looks, and a headline is any line of up to 12 words
  that doesn't end like a sentence. So "It's a Girl!" is taken for a sign-off if it has no text, or
  if a blank line and "She weighs seven pounds!" follow it. A sign-off is still taken for a headline
  if it ends otherwise, as "Love from Jo" does, or if what follows begins with "By" or is a
  paragraph. The dialog lists what was found.

**A less important story never gets a larger headline than a more important one.** This holds across
pages and under pins. Larger means the size of the type and the height of its capitals, and not the
width of the letters or the block.

- *Proved:* whatever each story's Loudness, no headline is in larger type than one above it. The
  words of the typed headline, and no others, are set as a headline, and all at one size. No story
  is given a face and size with taller capitals than one above it, going by the height of the Latin
  H in each face.
- *Only tested:* that each line is set in its story's face.
- *Limits:* the proof about capitals doesn't cover letters that a face lacks, which the browser
  takes from another font.

**Cyrillic, Greek and Vietnamese headlines have the weight, height and clearance of Latin ones.**
The page's own display faces have those letters. A reader's Times or Arial may lack Vietnamese and
the Cyrillic of languages such as Kazakh, so a headline that needs those is set wholly in a spare
face that comes with the page. The same goes for a greeting's title.

- *Proved:* a spare face is taken to have capitals of the same height, and is bold or italic just if
  the face that it replaces is.
- *Only tested:* that each letter is in the font that its headline gets, and has room for its
  outline, and that the height is true. That's read from the font files. The spare faces' stems were
  matched by measuring them, and the rest was judged by eye.
- *Limits:* other scripts come from whatever font the reader has, and may be thinner or shorter. So
  may rarer Latin letters such as Ș, the old letters and accents of these three alphabets, ten rare
  Cyrillic ones (U+0526 to U+052F), and any outside headlines and titles, as in a blackletter
  masthead. Greek keeps its accents in capitals.

**Turning Headlines up never makes a headline's type smaller, nor does a higher Loudness its own
story's,** unless the rule about rank forces it. That can only happen where some story has a
Loudness. **And no headline is smaller than the text.**

- *Proved:* if two papers differ only in the dial and their stories' numbers, a story that's at
  least as loud in the second has at least as large a headline there, unless any more would make it
  larger than the one above or give it taller capitals. No headline is in smaller type than the
  text.
- *Only tested:* that nothing at all shrinks if every story follows the dial, and that it's the
  headlines that grow to the text and not the text that shrinks. How well headlines fill their lines
  was measured on the sample, and judged by eye.

**A story with a Loudness asks for the headline that it would at that stop of the Headlines dial:**
its size, face and capitals, and for the lead, its width and color. The rule above still holds, so a
loud story gets no larger than those above it, and a quiet one holds down those below it. The dial
sets the masthead and the stories that follow it, and Period and Columns apply to all.

- *Proved:* a story's number stands in for the Headlines dial, and the story gets the face and
  capitals that it asks for. It gets the size that it asks for, or else the largest that the rule
  about rank allows.
- *Only tested:* what each stop asks for, the lead's width, when the lead is colored, and that
  stories which all have one number are laid out as at that stop. The colors were judged by eye.

**Papers that an older version saved still open, with their pins.** Their headlines' sizes, and so
their layout, may differ.

- *Only tested,* on two older copies of the sample, which are laid out just as they were.

**A story's number changes only when you change it.** The list shows it, as in "Loudness 9". It's
saved and undone with its story, and to a pin, changing it is like turning a dial. New and pasted
stories follow the dial, as do the sample's and those of older papers. A file with a number outside
1 to 11 is refused.

- *Proved:* ranking and adding stories change none that are there, unless you ask to replace them.
- *Only tested,* in a browser: the form, the list, rewriting, the dials, pins, Undo and saving.

**No Latin, Cyrillic or Greek letter, accent, punctuation mark or emoji of a headline touches
another line,** or reaches above its block. A headline is set tight unless its tallest and its
deepest letter could then come within 2% of its size of each other. If so, all its lines are opened
until that's 6%.

- *Proved:* the spacing that's worked out for a height and a depth is more than the two together.
- *Only tested:* finding a headline's height and depth, and that its lines are printed clear of each
  other, the rule above and what's below. That goes by tables that were read from the fonts.
- *Limits:* two accents on a letter are allowed for, but not three, nor two at the top of a
  subheading. Other scripts are spaced as plain capitals are. Emoji are taken to be the size of
  Noto's, and a reader's own fonts may differ a little from those that were measured.

**Fillers use only space that no waiting story can fit.** A story is waiting if any of it is still
to be printed. One that hasn't begun fits a space that holds its headline at the size it was given,
its subheading and picture, and either all its text or four lines a column and a notice. One that
has begun fits any space that's seven lines deep, or that holds the rest of it. But on a page where
it has a part, the space has to begin lower than its last, or level with that and to its right. The
lower end of a tall hole will do. Other spaces go to other stories, or else to fillers.

- *Proved:* when a page is finished, no waiting story fits any free rectangle on it that's so
  placed, however the fillers divide that space up. That's judged over the page's whole grid, and
  only what the pages so far hold counts as printed. No filler's part of the grid overlaps a
  story's.
- *Proved:* the room that a story is reckoned to need has these limits. It's refused a width only if
  a word of its headline is wider. Its headline and subheading get just the rows for their lines,
  with a row and a quarter of space. Its picture gets at most a quarter more height than its shape
  asks for, and at most 94 mm, plus its caption. Each is rounded up to whole rows, and five rows
  under them are always enough.
- *Only tested:* what those limits start from, which is the widths of letters, the spacing of lines,
  the depth of a caption, and that a heading is broken into as few lines as it can be. A separate,
  plain model of the room that each story needs, begun or not, is held against the fillers of each
  tested paper. It's also only tested that the fillers cover every hole without overlapping, and
  that a story passes over no space of seven lines between one of its parts and the next.

**Every greeting is printed exactly once and whole, in one box:** picture, title, message and
signature. One with no words and no photo isn't printed. Its message is the size of the stories'
text, and its title is never larger than any story's headline. Its photo is never dropped or
stretched, but its emblem may be dropped for room.

- *Proved:* whatever the dials and pins, each greeting that has a word or a photo gets one box, on
  one of the paper's pages. Its lines, taken in turn, spell exactly the words that were typed. Just
  the message's words are set as a message, at the size that was chosen for the text. Just the
  title's are set as a title, in type no larger than any story's headline. A photo is given a place.
- *Only tested:* that the lines and the picture fall inside the box and clear of each other, that a
  photo keeps its shape and all of it shows, that a title's capitals are no taller than a
  headline's, and where a long word is cut.

**Space goes to stories first, then to greetings, and then to what's invented.** Greetings are
fillers, so the rule above holds of them. No greeting waits for a later page while it would fit
space that's given to invented fillers, ornaments, or greetings lower in the list. Those left over
go on further pages, even if the news has ended.

A greeting fits a free rectangle, of any number of columns, that's as deep as all of these together,
rounded up to whole lines of the stories' text. Its emblem doesn't count.

| Part | The room that it needs |
|-|-|
| The box | A margin all round of three quarters of the text's size, and a third of a line above that |
| A photo | Its height at the width inside the margins, but at most 50 mm, and a quarter of the text's size if there are words under it |
| The title, each paragraph of the message, and the signature | As few lines as it goes in, each 1.2 times its size, and a fifth of its size under them |

A title is 1.2 times the text's size, unless a headline is smaller, and a signature is 0.9 times. A
word that's too wide for one column is cut into lengths that aren't, and a wider box joins them up.
So a title, a message of two or three lines and a signature need seven or eight lines of one column.

- *Proved:* a greeting's box is clear of the stories, the other greetings and the fillers, and no
  waiting story fits it. The box is one that the greeting is reckoned to fit, and no earlier page
  has such a rectangle that's clear of the stories and of the greetings higher in the list.
- *Only tested:* that reckoning. A separate, plain model of the table above is held against each
  tested paper. It's also only tested that any greeting fits an empty page, that no page is added
  for nothing, and that greetings count toward the size of the text.

**What's struck out or switched off is never printed,** and no advertisement appears twice on a
page. A hole that nothing is left for gets a wordless ornament. These choices never move a story or
a greeting.

- *Proved:* no filler is given the weather or an advertisement that's struck out or switched off, or
  one that another filler on its page has. There's no guest book while that's off, and any other
  filler has no words. Two papers that differ only in these choices have the same stories and
  greetings in the same places.
- *Only tested:* that a filler prints what it was given, that there's only an ornament where the
  advertisements have run out, °C, the guest book's title, and that the controls change just the
  choices.

**The lead story always begins on the front page.** The lead is the most important story that's
printed. Where pins leave it no room they give way, the newest first, and no more of them than have
to. A story whose pin gives way takes the nearest place that leaves the lead room. If there's none,
it's laid out like any other, and the list says "No room for its pin". The pin is kept, so turning
the dial back puts its story back.

- *Proved:* whatever the pins and the other stories, the lead's first block is on page 1, so long as
  it would fit that page if it were empty.
- *Only tested:* that it does fit an empty page, even with the longest headings and a photo. Also
  which pins give way, where their stories go, and that they go back.

**No column beside a picture is left bare for seven lines or more.** If a story's text ends four
lines or more above the foot of its picture, it gives up that corner of its block. The corner goes
to a waiting story that fits it, or else to fillers. A picture is never dropped or stretched, and at
least two thirds of it shows.

- *Proved:* a corner that's given up is free space like any other, so the rule about fillers covers
  it.
- *Only tested:* that no column is bare, which is measured from where the lines, pictures and
  fillers fall, and that each picture is printed with two thirds showing. Both are checked on
  generated papers, and on the sample with a short lead at every setting of Columns and Headlines.

**A pinned story stays put when you reshuffle,** even if its pin has given way to a nearby place.
Putting a pin in or taking it out moves nothing.

- *Proved:* pinned stories are placed first, and laying out the rest never moves them. Each gets
  exactly the block that was pinned, so long as the page has the same grid, every pinned story still
  needs about the room that it did, and the pinned blocks don't overlap and leave a rectangle in
  which the lead could begin.
- *Only tested:* that **Pin** and **Reshuffle** hand the layout the right pins, and that those
  conditions still hold after a reshuffle. Also pins in a corner that was given up, and that pinning
  moves nothing. These are tried over generated runs of pinning, turning, ranking, rewriting and
  reshuffling.

**If the dials or the words change under a pin, its story takes the nearest place that it fits.** It
may move up, down or sideways, and widen or narrow. Nearness is measured on the sheet, as the sum of
the squares of three lengths: how far the block's top left corner is from the pin's across, how far
it is down, and how much wider or narrower it is. After a turn of Columns, the width to keep is the
pin's with each edge moved to the nearest column.

A story that was whole when it was pinned fits only where it's whole, unless there's no such place.
Any other fits wherever it can begin, and is as deep as it was if there's room. Older pins choose
first, and the list says "No room for its pin" only if the story can't begin in what's left.

- *Proved:* the place that's found for a pin is free, and no nearer block of just the depth that its
  story needs is free too. If there's any such block, a place is found, and if one holds all of a
  story that was whole, so does that place. For a pin that gave way, only blocks that leave the lead
  room count.
- *Only tested:* the measure itself, the depth, the order in which pins choose, and that each story
  is put in the place that was found. A separate, plain model tries every block for each pin of each
  tested paper.

**A paper that fits the browser by itself is all there after a reload,** whatever was opened or
undone before. Photos that it doesn't use make way for its words and its own photos. A photo or a
file is refused if the paper wouldn't fit with those photos, and the page warns of any other change
that doesn't fit.

- *Only tested,* in Chromium: over drawn runs of opening, writing, undoing and reloading papers that
  are nearly all photos or nearly all text.
- *Limits:* stored text that couldn't be read is never thrown away, so it takes some of the room.
  A refused **Open** or photo may clear another tab's Undo.

**Undo and saved copies give back what there was.** That covers photos, greetings, the choices of
fillers, and where each story is.

- *Only tested,* in a browser: over drawn runs of opening, removing, undoing and reloading, with
  photos that fill its store, and for each state that a pin can be saved in.
- *Only tested* too: when the page asks before replacing a paper, what each answer does, and the
  notices about what can't be read.

The limits on a heading, a greeting, a dial, a Loudness and a pin are checked at run time, as a
saved paper is read. Balanced headlines are tested against trying every way to break them. Whether a
page is handsome was judged by eye.

## What was decided

- A heading of any kind holds 140 characters, of which an emoji takes two or more. A story's text
  has no limit.
- Words aren't hyphenated. A very long one may be broken after a hyphen, dash or slash of its own.
  It's only cut between two letters if what lies between those is wider than its line.
- A headline's word of up to 35 characters is never cut between two letters. The headline takes a
  wider block or shrinks, and lesser ones shrink with it if they must. An emoji, or a letter with
  its accents, counts as one here, and a run of Chinese with no spaces is one word.
- A greeting's title and signature, and the guest book's title, hold 40 characters, and a message
  holds 280. They're counted as a heading's are.
- The text is set as large as lets the news and the greetings fit the front page, from about 7 to 15
  points. So to a pin, a change to the greetings is like any change of words.
- A headline asks for at least an eighth more than the text has at Headlines 1. If one has to be
  smaller than the text to keep a word whole, the text shrinks with it.
- A headline asks for no more at one stop than at any louder one, so it may keep one size for
  several stops. A long word that only just fits in capitals is no larger in small letters.
- Only a story that begins on the front page can be pinned.
- A pin holds only a story's first block, on the front page. Its later parts move in a reshuffle.
- The lead has room if it can begin, with its head and four lines a column. So pins may still make
  it go on elsewhere.
- A story that gives way to the lead doesn't displace another pin, even a newer one.
- A tall photo takes fewer columns, or is narrowed within one, sooner than lose more than a third.
  One that's over 50 times as long as it's broad may lose more.
- Now and then a story is continued further on in the same page. It takes the next space that it
  fits, even if there's a wider one lower down. One line lower is enough, even on the left.
- A headline takes more than six lines in a narrow block only under a pin, or where fillers would
  otherwise have that space while its story waits.
- A picture's columns are chosen for the width of its block, and it isn't shrunk to fit a hole. So
  fillers may have up to a sixth of the sample's front page while there's more on page 2.
- A pasted headline with no text takes the next line as its first paragraph, since a short first
  paragraph looks the same.
- A lesser headline may be wider than a greater one. If it's the louder, it may also be in capitals
  or the loud face while the greater one isn't. It keeps that face, and shrinks if its capitals
  would be the taller.
- A Loudness asks for what that stop gives a story of its rank. So even at 11, only the first six
  stories get capitals (in 1888 all do), and only the first four get the loud face.
- **Write a story** uses a blank story that was left behind, unless that was given a Loudness.
- Text under a picture is shared evenly among its columns if the last could otherwise be bare for
  seven lines, counting those beside the caption.
- A hole too large for advertisements becomes a box for guests to sign. If that's switched off, the
  hole gets advertisements until they run out, and the dials don't say that there's room to spare.
  A long title shrinks to the depth of the usual one.
- Stories are laid out first, without regard to greetings. Each greeting then takes the highest
  place for its smallest box, on the first page that has room. If it can, it has one that holds its
  emblem, cuts no word and leaves its photo 15 mm high. It takes up to three spare lines under it.
- A message keeps its line breaks if it has eight paragraphs or fewer. Otherwise it's run together.
- A greeting's title shrinks by up to a third if that keeps a word whole in one column.
- A greeting's photo isn't cropped, so a tall one is narrower than its box.
- A spare advertisement stands in for one that's struck out, so that the others needn't move. One
  may appear again on another page. A strip that only has room for stars can't be clicked.
- **Bring back all that's struck out** brings back the weather if it was struck out, but not if its
  switch was used. It leaves any greeting that **Make it ours** added.
- Widths are known for the Latin, Cyrillic and Greek letters that a face has, and estimated for
  others.
- Photos are shrunk, a greeting's more than a story's, since a browser gives the page only about
  5 MB. Ones that have made way for others, or for words, are kept in memory for Undo.

## Other limits

REVIEWS.md has the inputs for these.

- One quiet story holds down every headline below it, even if it has no headline itself. A higher
  Loudness on a low-ranked story may change only its capitals.
- A pasted headline joins the story before it if its text begins with a small letter, as "eBay"
  does, or if that story has no text. News that's all in small letters is one untitled story.
- A masthead or a guest book's title that's written before any story is replaced without a question.
- Right-to-left text isn't catered for, so Hebrew may read out of order.
- "There's room to spare" may be said while there's news on page 2.
- A click on a dial's name turns it, and two turns of one dial in a row are one step of Undo.
- **Print** runs off the side of a window that's 769 to 837 pixels wide, as on an upright tablet.

## The code

| Folder | What's in it |
|-|-|
| site/src/press | Plain functions from a `Paper` to an `Edition`. The rules are stated in edition.stet, with those about headlines' sizes in sizing.stet, and typed.stet says what a word is |
| site/src/sheet | Draws an `Edition` in SVG |
| site/src/desk | The saved state, and the controls |
| fonts | The script that cut the display and spare fonts from DejaVu, and wrote the tables of letter sizes |

The search makes 160 quick drafts of the front page and keeps the one with the fewest faults. It
needs no proof, because each block goes through `Page.place`, which also keeps room for the lead,
and each page ends in `Page.fill_up`.

The tests in edition.tests put their papers through reader.tests, ink.tests, room.tests,
nearness.tests, greetings.tests and choices.tests, which judge an edition from the outside.

The page uses Stet's look, icons, sortable list, undo, dialog, tabs, menus, toasts, tooltips,
shortcuts and file button. It leaves out extra/zoomable, which shows one picture in a frame and
takes its drags and double clicks: here the pages scroll in a column, are clicked to edit, and all
have to print. **Whole page** and the browser's own zoom do that job. It leaves out extra/panes too,
since the panels are rearranged on a narrow screen and there's little to gain by resizing them.
