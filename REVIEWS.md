# Reviews

## 2027-01-08, at 97e8b67

### What was tried

The built page, in Chromium, with a mouse, the keyboard and touch:

- 1,200 random steps against a separate model, with a second tab watching. They resolved, joined,
  separated, deleted, filtered, renumbered, added files, took edits, undid and redid. The list, the
  Markdown and the saved review always agreed with it. **No bug was found in Renumber.**
- Double clicks, odd text, damaged files, a damaged saved review, full storage, a killed browser,
  changing screens during Play, printing, and emptying a review and getting it back from its file.
- 1,000 remarks. The slowest step was opening the change list, at 3 seconds.

A test that isn't committed also put a box around every element, at nine widths.

### Bugs, worst first

1. **A browser crash loses remarks that had been pinned well before it.**
   - Input: in a new profile, pin three remarks 15 seconds apart. Wait 15 seconds more, kill the
     browser, and open the page again.
   - Right: all three are there. README.md said "The review is saved in the browser", and the page
     had given no warning.
   - Seen: only the first is there, and nothing says that two are gone. It's the same at 10 seconds
     apart. After a normal quit, all three are kept.
2. **On a phone, a box around Cabin's main photo attaches to Gallery.** This is minor.
   - Input: on Cabin, drag a box closely around the photo in the phone's frame.
   - Right: Main photo, as in the tablet's and the desktop's frames. README.md says that "a box
     around one element attaches to that element", and that nothing hidden counts.
   - Seen: Gallery, so at wider widths the remark is about all three photos. No box picks that photo
     on a phone. No other element is like this. SPEC.md's own rule allows either answer.
3. **On paper, a component's heading is parted from all its rows.** This is only in how it looks.
   - Input: print the sample's change list on Letter paper.
   - Right: a heading is on the same page as its first row, since a row doesn't name its component.
   - Seen: page 1 ends with "Cabin card" and page 2 with "Header", each with nothing under it. Their
     rows start the next page, with no heading.

### For the owner to decide

Each of these was seen, and may be deliberate.

- **Two tabs that save at the same moment lose a change, with no warning.** With the clicks timed to
  the same millisecond, one of the two was lost in 10 tries of 10. README.md names this gap.
- **A tab can be left unable to save.** Fill the storage, pin a remark, and delete another in a
  second tab. The first tab then saves nothing more, even once there's room. Its warning stays, but
  doesn't say how to keep the work. If you undo its unsaved remarks, Redo can't bring them back.
- **Undo does nothing while Share is open,** which is just where Take theirs replaces your words.
- **A join's new title is dropped without asking** by a click outside its dialog, or when Save is
  refused because of another tab. A remark's new words are asked about.
- **Renumber under a filter also renumbers what's hidden.** Under Desktop, the sample shows 6 remarks
  and the message says that 9 got a new number. All widths then reads 11, 1, 9, 7, 2, 3, 10, 4, 5, 8, 6.
- **Pins can be buried.** In a 390 px window under All three, with remarks on Home's cabin cards, none
  was buried at 12 remarks, 2 were at 20, and 7 at 30. README.md names this gap.
- **One remark with no words refuses a teammate's whole file,** sound remarks included. It says so.

### What's called proved

In a scratch copy, three slips left all 244 claims proved. README.md now names each of these gaps.

- Share offers a teammate's join only if it's about Button. Tests catch that.
- Reading a saved review drops all its joins. Tests catch that too.
- Reading a saved review forgets its deletions, except those of the sample's remarks. **No test
  catches that.** The page as it's committed does remember them.

## 2027-01-08, a second review, at 3455fcb

### What was tried

The built page, in Chromium, where the review above didn't look. Touch was emulated, with no real phone.

- Windows from 320 by 568 to 2560 by 1300, a phone on its side, and turning or resizing while writing.
- A remark on each of the 219 elements, at about 220 widths. Each pin was drawn at its element, or was
  on the strip if that was hidden.
- About 4,300 random clicks, drags, keys and resizes, some in the middle of a drag. Nothing panicked.
- An input method, the text box's own Undo, a held Enter, Back, plain HTTP, blocked storage, printing
  in dark mode or with a message showing, and a marker with 60 remarks.
- Two teammates' files at once, files in other encodings, and two versions of 5,000 words each. A file
  with 1,000 differing remarks took 4 seconds to add, and each Take all took about a second.

### Bugs, worst first

1. **On a phone held sideways, a tap can pin the remark to the wrong element.**
   - Input: with touch, in a window of 667 by 375, open Checkout and choose Tablet. Scroll the mockup
     until Pay now is 195 px from the top of the window, and tap it once, 60 px from the left. Tap the
     text box, write a remark, and pin it.
   - Right: it's on Pay now button, and is listed under Button, as it is after a mouse's click there.
     README.md says "Click an element", and SPEC.md that the page works out which was meant.
   - Seen: the page jumps to the form, and the same tap presses "Attach to Checkout" there. The form is
     headed "Checkout" in 20 tries of 20. The remark is saved on the whole screen, and is listed under
     Checkout page, apart from the other remarks on Button. At that height, under Phone, a tap on Card
     number field gave Payment, and one on Ember Hut's photo gave its card.
   - At other heights the element is right, but 28 taps of 56 left the text box without the focus, so
     typing did nothing. That happens at 740 by 360 too. Neither was seen on an upright phone.
2. **A window that crosses 800 px while you're writing takes the keyboard from your remark.** This is minor.
   - Input: in a window 1440 px wide, delete remark 5, click Home's hero photo, and type "Make it ".
     Narrow the window to 720 px, press Ctrl+Z, and type "pop".
   - Right: the keys still go to the remark, since nothing else was clicked.
   - Seen: the form still says "Make it ", and the keys act as shortcuts. Ctrl+Z brings back remark 5,
     and P starts Play. Turning a tablet from 768 to 1024 px loses the focus too.

### For the owner to decide

Each of these was seen, and may be deliberate.

- **Take all on a second teammate's file undoes what you took from the first.** A rewords 1, and B
  rewords 5. Add both files, and take all of A's edits. B's list now offers the old words of 1 as an
  edit, and its Take all puts them back. Both lists are headed "review.json", with no teammate's name.
- **Undo keeps only 100 steps,** which README.md doesn't say. Delete a remark and make 100 other
  changes, and Undo can't bring it back.
- **An edit that changes only the severity is dropped without asking** when you press Edit on another
  remark. New words are asked about.
- **A tap that slides 6 px starts no remark.** It says "Nothing was wholly inside that box".
- **From 600 to about 640 px, "The Highlands" runs out of Home's Where field.** No sample remark is
  about that, so it may not be one of the flaws that were put there.
