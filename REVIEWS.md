# Reviews

## 2027-01-08, at 97e8b67

### What was tried

The built page, in Chromium, with a mouse, the keyboard and touch:

- 1,200 random steps against a separate model, with a second tab watching. They resolved, joined,
  separated, deleted, filtered, renumbered, added files, took edits, undid and redid. The list, the
  Markdown and the saved review always agreed with it. **No bug was found in Renumber.**
- Double clicks, odd text, damaged files, a damaged saved review, full storage, a killed browser,
  changing screens during Play, printing, and emptying a review and getting it back from its file.
- 1,000 remarks. The slowest step was opening the change list, at 3 seconds.

A test that isn't committed also put a box around every element, at nine widths.

### Bugs, worst first

1. **A browser crash loses remarks that had been pinned well before it.**
   - Input: in a new profile, pin three remarks 15 seconds apart. Wait 15 seconds more, kill the
     browser, and open the page again.
   - Right: all three are there. README.md said "The review is saved in the browser", and the page
     had given no warning.
   - Seen: only the first is there, and nothing says that two are gone. It's the same at 10 seconds
     apart. After a normal quit, all three are kept.
2. **On a phone, a box around Cabin's main photo attaches to Gallery.** This is minor.
   - Input: on Cabin, drag a box closely around the photo in the phone's frame.
   - Right: Main photo, as in the tablet's and the desktop's frames. README.md says that "a box
     around one element attaches to that element", and that nothing hidden counts.
   - Seen: Gallery, so at wider widths the remark is about all three photos. No box picks that photo
     on a phone. No other element is like this. SPEC.md's own rule allows either answer.
3. **On paper, a component's heading is parted from all its rows.** This is only in how it looks.
   - Input: print the sample's change list on Letter paper.
   - Right: a heading is on the same page as its first row, since a row doesn't name its component.
   - Seen: page 1 ends with "Cabin card" and page 2 with "Header", each with nothing under it. Their
     rows start the next page, with no heading.

### For the owner to decide

Each of these was seen, and may be deliberate.

- **Two tabs that save at the same moment lose a change, with no warning.** With the clicks timed to
  the same millisecond, one of the two was lost in 10 tries of 10. README.md names this gap.
- **A tab can be left unable to save.** Fill the storage, pin a remark, and delete another in a
  second tab. The first tab then saves nothing more, even once there's room. Its warning stays, but
  doesn't say how to keep the work. If you undo its unsaved remarks, Redo can't bring them back.
- **Undo does nothing while Share is open,** which is just where Take theirs replaces your words.
- **A join's new title is dropped without asking** by a click outside its dialog, or when Save is
  refused because of another tab. A remark's new words are asked about.
- **Renumber under a filter also renumbers what's hidden.** Under Desktop, the sample shows 6 remarks
  and the message says that 9 got a new number. All widths then reads 11, 1, 9, 7, 2, 3, 10, 4, 5, 8, 6.
- **Pins can be buried.** In a 390 px window under All three, with remarks on Home's cabin cards, none
  was buried at 12 remarks, 2 were at 20, and 7 at 30. README.md names this gap.
- **One remark with no words refuses a teammate's whole file,** sound remarks included. It says so.

### What's called proved

In a scratch copy, three slips left all 244 claims proved. README.md now names each of these gaps.

- Share offers a teammate's join only if it's about Button. Tests catch that.
- Reading a saved review drops all its joins. Tests catch that too.
- Reading a saved review forgets its deletions, except those of the sample's remarks. **No test
  catches that.** The page as it's committed does remember them.
