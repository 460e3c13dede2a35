# The Family Front Page

The Family Front Page turns your own news into a newspaper that you can print. You paste in a few
stories and turn a dial from sober to sensational, and a front page regrows around them. It's for a
retirement, a reunion or anything else that deserves a keepsake. The paper stays in your browser,
and nothing is sent anywhere.

## Starting it

Run this in the project's folder, and open http://127.0.0.1:8080. A first visit shows a sample
paper.

    stet run --watch

To put it on a web host, run `stet release`, which writes the site to site/dist. The program is
written in Stet, whose pages are experimental, and it has only been tried in Chromium.

## Making a paper

1. Click **Paste in news** or **Write a story**, and drag the stories into order of importance.
   Click one to give it a subheading, a byline, and an engraving or a photo.
2. Name the paper under **Masthead**.
3. Under **Greetings**, add the family's good wishes and snapshots, which go between the stories.
   Invented weather and advertisements fill the rest. Click one of those, or Tab to it, to **Strike
   out** or **Make it ours**. Their switches are under the greetings.
4. Turn the dials. They set how loudly the headlines shout (1 to 11), the period (1888 to 2020) and
   the columns (2 to 6).
5. **Pin** the stories that you like where they are, and **Reshuffle** the rest.
6. Click **Print**, and choose A4, US Letter or a PDF. The sheet prints white, unless you've chosen
   **Print the newsprint’s color too** from the **Paper** menu since the last reload.

Every change is saved at once, and **Undo** takes it back. The **Paper** menu also saves a copy as a
file, which **Open** reads.

### An example

Click **Paste in news**, paste this, and click **Set 3 stories**.

```text
Grandpa Turns Ninety
By Aunt June
He blew out every candle at the second attempt.

We love you, Grandpa!

Twins Arrive Early
Both are well, and already disagree.

Dog Learns Trick
Rex sat. Then, to general surprise, he stayed.
```

On a first visit these three stories replace the sample's, and the first has the largest headline.
The page fills the space that's left with the weather, advertisements and a box for guests to sign.

| Headline | Byline | Text |
|-|-|-|
| Grandpa Turns Ninety | By Aunt June | He blew out every candle at the second attempt.<br>We love you, Grandpa! |
| Twins Arrive Early | | Both are well, and already disagree. |
| Dog Learns Trick | | Rex sat. Then, to general surprise, he stayed. |

## What's proved, and what's only tested

These are proved for every paper. The proofs are about the layout that's worked out, and not about
the controls or the drawing.

- **Words.** Every word of every story and greeting is printed exactly once and in order, and a
  story never sends its reader back. Pasting and ranking lose no word, unless you ask to replace the
  stories.
- **Headlines.** None is in larger type or has taller capitals than one above it, or is smaller than
  the text. Each gets the size that it asks for unless its rank forbids that, and only its rank can
  make it shrink as it's turned up. No greeting's title is in larger type than a headline.
- **Space.** No story, greeting or filler takes the space of a story or a greeting. Fillers and
  greetings get no space that a waiting story is reckoned to fit, and a greeting doesn't wait while
  it's reckoned to fit spare space. A story's reckoning has no more slack than is given below.
- **Fillers.** None is given anything that's struck out, switched off or already on its page, and
  those choices move no story or greeting.
- **The lead** begins on the front page, if it would fit that page when empty.
- **Pins.** Laying out the rest never moves a pinned story. It keeps its exact block while the grid
  is the same, the pinned stories need about the room that they did, and their blocks don't overlap
  and leave the lead room. Otherwise the place that's found for it is the nearest that it fits.

Every other rule is only tested.

- The controls, the drawing, saving and Undo are tested in a browser, in part over drawn runs of
  steps. The printed sheet's color was checked by hand.
- It's only tested that a layout is always found, and that the lead and any greeting fit an empty
  page. So is which pasted lines are taken for headlines.
- So are the measurements that the proofs start from: the sizes of letters, the breaking of lines,
  the room that a greeting needs, the size that each stop asks for, and the measure of nearness.
- So is where things fall on the sheet: that lines and pictures keep clear of each other, that
  pictures show, that fillers cover every hole, and where a long word is cut.
- So are the order in which pins choose, which of them give way, and that each story is put in the
  place that was found for it.

Separate, plain models of the room that stories and greetings need, and of the nearest place for a
pin, are held against the tested papers. Whether a page is handsome was judged by eye.

## The rules

A page is a grid of columns and rows, and a row is one line of text. A *block* is a rectangle of it
that holds a story or a part of one. The *lead* is the most important story that's printed.

### Words

**Every word appears exactly once and in order:** headline, subheading, caption, byline and then
text. A word is whatever lies between white space, and only the white space may change. A story with
no words and no picture isn't printed. The masthead's words are all printed too.

**What doesn't fit is continued** on page 2, and on further pages if there's that much. The parts
are joined by a letter, as in "Continued on page 2 (A)", since a repeated headline would repeat its
words. A story may also go on within a page, in the next space that it fits, even if there's a wider
one lower down. That space has to begin at least a line lower than its last part, or level with that
and to its right. Later jumps within a page are numbered, as in "(A-2)".

**Words aren't hyphenated.** A very long one may be broken after a hyphen, dash or slash of its own,
and is only cut between two letters if what lies between those is wider than its line. A headline's
word of up to 35 characters is never cut so: the headline takes a wider block or shrinks. An emoji,
or a letter with its accents, counts as one there, and a run of Chinese with no spaces is one word.

**Headings have limits, and a story's text has none.** A heading of any kind holds 140 characters.
A greeting's title and signature and the guest book's title hold 40, and a message holds 280. An
emoji takes two or more.

*Limit:* right-to-left text isn't catered for, so a line of Hebrew with an English name in it may
read out of order.

### Pasting

**A headline is a line of up to 12 words that doesn't end like a sentence,** and that comes first or
after a blank line. A byline begins with "By", and isn't a headline. The dialog lists what was
found. The new stories are added after those that are there, unless you ask to replace them, and
the greetings and the choices of fillers are kept either way.

**A sign-off stays with its story.** A line that ends in "!", "?", ")" or a closing quotation mark
is text of the story before it, if there is one, when it stands between blank lines and is followed
by another headline or by nothing.

*Limits:*

- "Another headline" means a line that looks like one. So "It's a Girl!" is taken for a sign-off if
  it has no text, or if a blank line and "She weighs seven pounds!" follow it.
- A sign-off is taken for a headline if it ends otherwise, as "Love from Jo" does, or if what
  follows is a paragraph or begins with "By".
- A headline with no text takes the next line as its first paragraph, even if that's a headline,
  since a short first paragraph looks the same.
- A headline joins the story before it if its text begins with a small letter, as "eBay" does. News
  that's all in small letters is one untitled story.

### The sizes of headlines and text

**A less important story never gets a larger headline than a more important one,** across pages and
under pins. Larger means the size of the type and the height of its capitals, going by the Latin H.
A lesser headline may still be wider.

**Each story asks for the headline that the Headlines dial gives a story of its rank.** That's its
size, face and capitals, and for the lead, its width and color. Even at 11, only the first six
stories get capitals (in 1888 all do), and only the first four get the loud face. If a story's form
gives it a **Loudness** from 1 to 11, that stands in for the dial, which still sets the masthead.

**A story gets what it asks for, or else the largest size that its rank allows.** So a loud story is
no larger than those above it. It keeps its face and capitals, and shrinks if those would be the
taller. A quiet story holds down every headline below it, as does one that shrinks to keep a word
whole.

**Turning a headline up never makes it smaller,** by the dial or by its Loudness, unless its rank
forces that. That can only happen where some story has a Loudness. A headline may keep one size for
several stops, so a long word that only just fits in capitals is no larger in small letters.

**The text is as large as lets the news and the greetings fit the front page,** from about 8 to 15
points, or about 7 in six columns. No headline is smaller than the text, and each asks for at least
an eighth more than the text has at Headlines 1. The text only shrinks to suit a headline that has
had to shrink to keep a word whole.

**A Loudness changes only when you change it.** The list shows it, as in "Loudness 9", and it's
saved and undone with its story. New and pasted stories follow the dial. **Write a story** uses a
blank story that was left behind, unless that was given a Loudness.

*Limits:* a quiet story holds down those below it even if it has no headline itself. A higher
Loudness on a low-ranked story, such as the sample's cat, may change only its capitals.

### Letters

**No Latin, Cyrillic or Greek letter, accent, punctuation mark or emoji of a headline touches
another line,** or reaches above its block. A headline's lines are balanced. They're set tight
unless its tallest and its deepest letter could then come within 2% of its size of each other. If
so, they're all opened until that's 6%.

**Cyrillic, Greek and Vietnamese headlines have the weight and height of Latin ones.** The page's
own display faces have those letters. A reader's Times or Arial may lack Vietnamese and the Cyrillic
of languages such as Kazakh, so a headline or a greeting's title that needs those is set wholly in a
spare face that comes with the page.

*Limits:*

- Greek keeps its accents in capitals.
- Other scripts come from whatever font the reader has, and may be thinner or shorter, or escape the
  rule about the height of capitals. Their widths are estimated, and they're spaced as plain
  capitals are.
- A reader's font also supplies rarer Latin letters such as Ș, the old letters and accents of these
  three alphabets, ten rare Cyrillic ones (U+0526 to U+052F), and any that a face lacks outside
  headlines and titles, as in a blackletter masthead.
- Two accents on a letter are allowed for, but not three, nor two at the top of a subheading. Emoji
  are taken to be the size of Noto's, and a reader's fonts may differ a little from those measured.

### Space

**Space goes to stories first, then to greetings, and then to what's invented.** Greetings and
fillers use only space that no waiting story can fit, and together they cover every hole. The lead
always begins on the front page.

A story is waiting if any of it is still to be printed. One that has begun fits any space that it
may go on in that's seven lines deep or holds the rest of it, and the lower end of a tall hole will
do. One that hasn't begun fits a space that holds all of these, each rounded up to whole rows.

| Part | The room that it needs |
|-|-|
| The headline and the subheading | As few lines as they go in at the sizes that they were given, and a row and a quarter of space. No word of the headline may be wider than the block |
| A picture | At most a quarter more height than its shape asks for, and at most 94 mm, plus its caption |
| The text | All of it, or four lines a column and a notice. Five rows are always enough |

A headline takes more than six lines in a narrow block only under a pin, or where fillers would
otherwise have that space while its story waits.

### Pictures

**A story's picture is never dropped or stretched, and at least two thirds of it shows.** A tall
photo takes fewer columns, or is narrowed within one, sooner than lose more. Photos are shrunk to
1100 pixels for a story and 750 for a greeting, since a browser gives the page only about 5 MB.
Whatever is transparent becomes white.

**No column beside a picture is left bare for seven lines or more.** If a story's text ends four
lines or more above the foot of its picture, it gives up that corner, which is then free space like
any other. Text under a picture is shared evenly among its columns if the last could otherwise be
bare for seven lines, counting those beside the caption.

*Limits:* a photo that's over 50 times as long as it's broad may lose more than a third. A picture's
columns are chosen for the width of its block, and it isn't shrunk to fit a hole. So fillers may
have much of the front page while there's more on page 2: up to a sixth of the sample's, and about a
third with a tall photo in two columns. The dials may then say "There's room to spare".

### Greetings

**Every greeting is printed exactly once and whole, in one box:** picture, title, message and
signature. One with no words and no photo isn't printed. Its photo is never dropped, stretched or
cropped, so a tall one is narrower than its box. Its emblem may be dropped for room.

The message is the size of the stories' text. It keeps its line breaks if it has eight paragraphs or
fewer, and otherwise it's run together. The signature is 0.9 times that size. The title is 1.2
times, but never larger than any story's headline, and it shrinks by up to a third if that keeps a
word whole in one column. Any other word that's too wide for one column is cut into lengths that
aren't, and a wider box joins them up.

**No greeting waits for a later page while it would fit space** that's given to invented fillers,
ornaments, or greetings lower in the list. Those left over go on further pages, even if the news has
ended, but no page is added for nothing. Once the stories are laid out, each greeting takes the
highest place for its smallest box, on the first page that has room. If it can, it has one that
holds its emblem, cuts no word and leaves its photo 15 mm high. It takes up to three spare lines
under it.

A greeting fits a free rectangle, of any number of columns, that's as deep as all of these together,
rounded up to whole rows. That's seven or eight rows of one column for a title, a message of two or
three lines and a signature.

| Part | The room that it needs |
|-|-|
| The box | A margin all round of three quarters of the text's size, and a third of a line above that |
| A photo | Its height at the width inside the margins, but at most 50 mm, and a quarter of the text's size if there are words under it |
| The title, each paragraph of the message, and the signature | As few lines as it goes in, each 1.2 times its size, and a fifth of its size under them |

### Invented fillers

**What's struck out or switched off is never printed,** and those choices never move a story or a
greeting. A spare advertisement stands in for one that's struck out, so that the others needn't
move. No advertisement appears twice on a page, though it may on another. A hole that nothing is
left for gets a wordless ornament, and a strip that only has room for stars can't be clicked.

**A hole too large for advertisements becomes a guest book,** which is a box for guests to sign. A
long title shrinks to the depth of the usual one. If the guest book is switched off, the hole gets
advertisements until they run out, and the dials don't say that there's room to spare.

**Bring back all that's struck out** brings back the weather if it was struck out, but not if its
switch was used. It leaves any greeting that **Make it ours** added.

### Pins

**A pinned story stays put when you reshuffle,** even if it has had to move from where it was
pinned. Putting a pin in or taking it out moves nothing. Only a story that begins on the front page
can be pinned, and the pin holds only its first block, so its later parts may move.

**If the paper changes under a pin, its story takes the nearest place that it fits.** That follows
any change to the dials, a Loudness, the stories or the greetings. The story may move up, down or
sideways, and widen or narrow. One that was whole when it was pinned fits only where it's whole,
unless there's no such place. Any other fits wherever it can begin, and is as deep as it was if
there's room. Older pins choose first.

Nearness is measured on the sheet, as the sum of the squares of three lengths: how far the block's
top left corner is from the pin's across, how far it is down, and how much wider or narrower it is.
After a turn of Columns, the width to keep is the pin's with each edge moved to the nearest column.

**Pins give way to the lead** if they'd leave it no room to begin, the newest first, and no more of
them than have to. They may still make the lead go on elsewhere. A story that gives way takes the
nearest place that leaves the lead room, and doesn't displace another pin, even a newer one.

If a pinned story can't begin in what's left, it's laid out like any other, and the list says "No
room for its pin". The pin is kept, so turning the dial back puts its story back.

### Saving, replacing and Undo

**A paper that fits the browser by itself is all there after a reload,** whatever was opened or
undone before. Photos that it doesn't use make way for its words and its own photos, and are kept in
memory for Undo. A photo or a file is refused if the paper wouldn't fit with those photos, and the
page warns of any other change that doesn't fit.

**Undo and saved copies give back what there was.** That covers photos, greetings, the choices of
fillers, and where each story is. Undo takes back the last 100 changes, until you reload or change
the paper in another tab. Each visit to a field is one change. Papers that an older version saved
still open with their pins, though their headlines' sizes, and so their layout, may differ.

**The page asks before it replaces your work,** and offers to save a copy first. That goes for
**Open**, **Start a blank paper** and **Bring back the sample**. Cancel or Escape changes nothing,
and Undo takes back a replacement. It always asks if the paper has a greeting. Otherwise it doesn't
if there are no stories, or if the stories and the masthead are just the sample's, with no Loudness,
whatever the dials, pins and choices of fillers. A blank paper keeps the dials. Like the sample, it
has no greetings, and every choice of fillers is as at first.

**A file that isn't a paper is refused without asking.** So is one in which a heading, a greeting, a
dial, a Loudness or a pin is outside its limits, which are checked whenever a paper is read.

**If the stored paper can't be read, the page shows the sample,** with a notice that stays until
it's dismissed and isn't printed. The unreadable text is copied to the key `paper.unread` at the
next change. There's a like notice if the paper's photos can't be read.

*Limits:*

- Stored text that couldn't be read is never thrown away, so it takes some of the room.
- A refused **Open** or photo may clear another tab's Undo.
- A masthead or a guest book's title that's written before any story is replaced without a question.
- Two turns of one dial in a row are one step of Undo.

### Limits of the controls

- A click on a dial's name turns it.
- **Print** runs off the side of a window that's 769 to 837 pixels wide, as on an upright tablet.
  You can reach it by scrolling sideways or zooming out.

## The code

| Folder | What's in it |
|-|-|
| site/src/press | Plain functions from a `Paper` to an `Edition`. edition.stet states the rules, sizing.stet says how the type is sized, and typed.stet says what a word is |
| site/src/sheet | Draws an `Edition` in SVG |
| site/src/desk | The controls. work.stet has the paper and its Undo, and saving.stet keeps it in the browser |
| site/src/testing | The tests' helpers. papers.tests makes papers, checks.tests judges an edition from the outside, and controls.tests and reading.tests work the page and read it back |
| fonts | The script that cut the display and spare fonts from DejaVu, and wrote the tables of letter sizes |

`stet test` runs the tests, and `stet prove` proves the claims.

The search makes 160 quick drafts of the front page and keeps the one with the fewest faults. It
needs no proof, because each block goes through `Page.place`, which also keeps room for the lead,
and each page ends in `Page.fill_up`.

The page uses Stet's look, icons, sortable list, undo, dialog, tabs, menus, toasts, tooltips,
shortcuts and file button. It leaves out extra/zoomable, which shows one picture in a frame and
takes its drags and double clicks: here the pages scroll in a column, are clicked to edit, and all
have to print. **Whole page** and the browser's own zoom do that job. It leaves out extra/panes too,
since the panels are rearranged on a narrow screen and there's little to gain by resizing them.
