# Critique Across Screen Sizes

This page is for a design team that's reviewing screens at phone, tablet and desktop widths. A
reviewer pins a remark to part of a mockup, and the pin follows that part as the layout changes. The
designer leaves with a list of changes, ordered by component and severity. The mockups are four
screens of Tarn, a made-up site for renting cabins.

It's a web page with no server, written in Stet, whose pages are experimental. It has only been
tried in Chromium.

## Try it

Run `stet run --watch` in this folder, and open http://127.0.0.1:8080 in a wide window. A first
visit shows the Home screen at all three widths, with a sample review.

1. Open **More** (⋯) at the top right, choose **Start an empty review**, and press **Delete them
   all**.
2. In the phone's frame, which is on the left, click the **Find a cabin** button.
3. Type `Make this button taller.` Phone is ticked already, so tick **Tablet** too, and choose
   **Major**. Give your name as `Ada`, and press **Pin remark**.
4. On the remark's card, press **Phone** beside Resolve. The remark stays open for tablets.
5. Open **Change list**, and press **Copy as Markdown**. This is what you get:

```markdown
# Change list

1 open change to 1 component

## Button

- [ ] **Major:** Make this button taller.
  - Pin 1, by Ada, on Home › Hero › Search bar › Find a cabin button
  - Open on tablet
  - Resolved on phone
```

## What's proved, and what's only tested

Given where the elements are, it's proved that a dragged box picks the smallest group around what it
encloses, and that each remark is either pinned inside its element or listed as hidden. It's proved
that resolving a remark for one device changes nothing else, and that the change list has each
remark that its filter admits just once, in order. Joining is proved to change no remark, and
renumbering to change only their numbers. Adding a teammate's file is proved to change none of your
remarks, and to bring back none that's on record as deleted.

Those proofs are of the code in site/src/rules, and **the page around that code is only tested.** So
nothing proves that a button, a form or the pointer passes on the right remark, device, filter or
point, or that what's then shown, printed or copied is right. Laying out the mockups, saving,
reloading, reading a file, Undo and using two tabs at once are only tested too.
[Where the proofs stop](#where-the-proofs-stop) has the smaller gaps.

To check all of it, run `stet prove --thorough` and then `stet test --thorough --scripts`. The
scripts in test/ drive Chromium themselves, and need Python 3.

## Rules and limits

### Widths

- A phone is 320 to 599 px wide, a tablet 600 to 1023, and a desktop 1024 to 1440. You change the
  width with the buttons, the ruler or the play button.
- When the width changes, each element glides from its old place and size to its new ones, and so
  does the frame. At each moment it's the right share of the way, to within a pixel. An element that
  was hidden starts at its new place, and one that will be hidden goes at once.

### Clicks and boxes

- To start a remark, click an element or drag a box around several. **Layers** reaches any element
  from the keyboard, even a hidden one.
- A box attaches to the smallest group containing everything that it fully encloses. What it only
  cuts across doesn't count, and nor does anything hidden. It picks nothing only if it encloses
  nothing.
- A box around one element attaches to that element, unless its group shows nothing else and is no
  larger. Then it picks the group. So on a phone, a box around Cabin's main photo picks Gallery,
  though a click picks the photo.
- A box can begin anywhere beside or between the frames, up to 24 of the window's pixels above them
  or below the tallest, or on the strip above a frame. A plain click in those places starts no remark.
- If a box encloses things in several frames, it goes to the one of those that it spans most of. In
  a tie, it goes to the one on the left.
- A tap does what a click there would, though the browser may give one that's very near a pin to
  that pin. With a finger, start a box sideways, since up and down scrolls.

### Remarks

- A remark has a severity, and needs words and at least one ticked device. A problem may show at a
  width where its element is hidden, since that may be the problem.
- You resolve or reopen a remark for one ticked device at a time, and that changes nothing else. It
  counts as resolved when it's resolved somewhere and open nowhere.
- A remark belongs to the nearest shared component around its element, or else to its page. Its card
  lists what's **Also open on** that component, on every screen.
- Editing or deleting a remark leaves the others alone. An edit saves the words, element, severity
  and devices that you give, and keeps the number and the author. A newly ticked device is open, and
  one that stays ticked is as it was.
- An edit doesn't replace a version that you haven't seen. If another tab or Undo changes the
  remark's words, element, severity or devices while you're editing it, Save asks first. If they
  delete it, Save adds it afresh, with a new number, and open on each ticked device.
- **Add the sample remarks** brings back those of the sample that you deleted.

### Pins

- A pin stays on its element at every width. Each remark is in just one pin or marker, which points
  inside that element, unless the design hides the element or a group around it.
- A hidden element's remarks are listed separately, and their pins wait on the frame's strip, beside
  its width. Those pins are round, as they point at nothing. The strip says how many there are, since
  it may not have room to show them all.
- A pin near the top of a mockup may stick out above it, but stops short of the strip until you
  scroll.
- Click a pin to follow it. The followed pin is on top of all others, and next is one that's hovered
  or focused.
- The smallest elements get their pins first. Each pin takes the first of 15 places in its element
  that's clear of the pins so far. Pins on one element never overlap, and have 4 px to spare at any
  scale.
- If any of an element's pins finds no clear place, its remarks share a square marker, such as ×3.
  The marker has the color of the worst that's open on that device, and is hollow if none is. Click
  it, or press Enter on it, to choose a remark. The one that you follow gets its own pin just above
  the marker, which keeps room for that.
- No pin moves aside for a later one, or looks at the next frame. So there can be a marker where some
  other choice of places would have fitted a pin each.
- A lone pin or a marker that finds no clear place takes the one that overlaps least, and in a tiny
  frame it can hide another. On a phone, that can happen under All three with about twenty remarks on
  a screen. Tab and the cards still reach the hidden one, and a single frame has more room.

### The change list

- You can filter the list, copy it as Markdown, or print it.
- Each remark that the filter admits is listed just once, and no other is. A device's filter admits
  what's open there, and Include resolved adds what's resolved there. All widths admits what's open
  anywhere, and Include resolved adds all the rest.
- Each component has one section. The worst come first, among both sections and rows. Sections that
  tie are in alphabetical order, except that "No longer in the mockups" comes last in a tie. Rows
  that tie go by the lowest number that they show.
- A remark whose element has left the mockups stays on the list, under "No longer in the mockups".
  From there it can be deleted, or edited and moved to another element.
- Where an element is hidden on the device that its picture would be from, the picture is from
  another, and says so, on paper too.
- On paper, the list says where each remark is open, and where it's resolved. A component's heading
  and its "Used on" line are on the same page as the start of its first row.

### Joins

- To join rows that ask for the same change, tick them, press **Join**, and give the change a title.
  From the keyboard, Space ticks a row, and Enter on its box presses Join.
- A joined change has two or more remarks, all of one component, and no remark is in two. Any such
  remarks can be joined, except under "No longer in the mockups". Joining takes them out of any other
  change. Neither joining nor separating changes a remark.
- A ticked joined row brings all its remarks, even those that the filter hides. A ticked row that the
  filter hides altogether isn't joined.
- The title can't be blank, and can be edited later. It starts as the first ticked joined row's title,
  or else the first ticked row's words, in the list's order.
- A joined row shows by number those of its remarks that the filter admits, and says how many it
  leaves out. Its severity is the worst of those shown.
- The summary, the totals and the Change list tab count a joined change once. In Markdown it has one
  checkbox, which is ticked just when each shown remark's would be. Pins, the screens' counts and
  Also open on still go remark by remark, and a joined remark's card gives the title.
- The row has a button for each device that any of its remarks ticks, shown or not. If any is open
  there, it resolves them all there, and otherwise it reopens them. It changes no other device, and
  no other remark. Each remark keeps its own buttons.
- **Separate** takes one remark out. So does deleting it, or moving it to another component, by your
  edit or by Take theirs. The rest keep their join and title, unless just one is left, which becomes
  a plain row.
- Joins are saved, and each of these actions is one step of Undo.
- Joining, editing a title, resolving a joined row and taking a teammate's join are refused, with a
  message, if another tab has changed how those remarks are joined since you saw them.
- If the mockups change under a saved review, a joined change keeps its remarks in the component
  that has most of them. The rest become plain rows, as does any whose element has gone.

### Renumbering

- **Renumber**, on the change list, numbers the remarks that are showing 1, 2, 3 and so on, from top
  to bottom. Each remark in a joined row gets its own number, in its turn.
- It changes nothing about a remark but its number, and leaves the joins and the record of deletions
  alone. Straight after it, the list has the same rows in the same order, and its numbers have no gap.
- Remarks that the filter hides, such as resolved ones, take the numbers after the list's, in the order
  of their old ones. So no two remarks share a number.
- The new numbers appear everywhere at once, and whatever goes in order of number follows them. They
  don't keep up with the list until you press it again.
- It doesn't ask first. It's saved, and is one step of Undo. The message counts each remark that got a
  new number, whether it's showing or not. If none would, it says that they're in order already, and
  adds no step.
- Either way, the next remark gets the number after the highest, even if a deleted one had that.
- The button is disabled while the list is empty, even if that's the filter's doing, and isn't printed.
- If this tab missed another's change, it numbers the list with that change in it, and shows that.
- Ticks, the followed pin, an edit that's under way and the keyboard's focus stay with their remarks.

### Sharing

**Share** saves the review to a file, and adds your teammates' files.

- A file's new remarks arrive at once, in order, with only their numbers changed. None of yours
  changes, and nothing is joined or separated.
- Numbers belong to your copy. A teammate's remarks are matched with yours whatever their numbers are.
- A remark that you deleted, singly or by Start an empty review, isn't new. A teammate's deletion
  deletes nothing of yours.
- If a new remark has no words or no device, its whole file is refused. Nothing is added, not even its
  sound differences are listed, and the message gives that remark's number.
- Otherwise the message says how many remarks were added, how many differ, how many were left out as
  deleted, and how many joined changes differ. It counts what was listed when the file was added, and
  leaves out a count of none.

Share then shows up to four lists for each file, and you choose what to take. Taking a row changes no
other remark.

| List | It has a row for | What Take theirs does |
|-|-|-|
| Edited | Each remark whose words, element, severity or ticked devices differ. It shows both versions, and marks what differs. | It acts as your own edit would. |
| Resolved or reopened | Each remark and device that's open in one copy and resolved in the other. | It sets just that device. |
| Deleted here | Each remark that you deleted and the file still has. | It adds the remark as the file has it, with the next number. |
| Joined | Each of their joined changes, cut down to the remarks that you have under the same component as they do, if two or more are left and you don't have exactly that change with that title. It shows their title, your numbers, and any changes of yours that it would alter. | It joins just those remarks, with their title. |

- Rows go by your numbers, except under Deleted here. The lists always compare the file with your
  review as it now stands, and closing Share leaves the rest as you have it.
- A version with no words or no device is never offered, and spaces around a remark's words or a
  title are no difference. A join of yours that they lack isn't listed. Nor is one of theirs that
  couldn't be made here, since it spans components in these mockups.
- If another tab has edited a remark and this tab missed it, taking their edit is refused, as is all
  of a Take all that includes it. The row then shows the newer version.
- Take theirs and Take all are one step of Undo each. To undo one, close Share first, and then add the
  file again to see its lists.

### Take all

- Take all passes over a row just when it would change something that you've taken from another file,
  by either button. That row stays listed and says why, and its own Take theirs still works. Take all
  is disabled when only such rows are left.
- What you've taken is an edit's words, element, severity and ticked devices, or one device's status,
  or the whole of a remark that you'd deleted, or a join. So an edit is also passed over if it would
  untick that device, or move a remark out of that join. Each counts until something else replaces
  it. New remarks arrive by themselves, and don't count.
- **Closing Share forgets what was taken,** so add your teammates' files in one go.

### Undo and the keyboard

- Undo keeps 100 steps, until a reload or another tab's change. It doesn't work while Share, or any
  other dialog, is open.
- Undo and Redo never erase another tab's work. If this tab missed that tab's change, they leave the
  saved review alone, show it, and say why. But a tab that has changes which couldn't be saved goes
  on showing its own copy, with its warning.
- Press `?` for the shortcuts.
- Resizing the window, or turning a tablet, leaves the focus and the caret where they were.
- When the row or card that has the focus leaves, the focus moves to the next, or else the one before,
  and never onto a button that resolves or deletes. That's for the keyboard. After a click, the page
  doesn't go to the next row, which may have moved far down the list.

### Saving

- The review is saved in the browser, and a change that's two seconds old outlasts a crash.
- A half-written remark lasts until a reload. The browser asks before you leave words that aren't
  saved, though a phone may not.
- Older files and saved reviews still open, with no joins. The oldest reviews have no record of
  deletions, so the sample's missing remarks count as deleted, and any other that was deleted back
  then is new again.
- A review that was saved with a remark that has no words or no device still loads. One with no
  device is neither open nor resolved, and says so until it's edited. The change list shows it only
  under All widths, with Include resolved.
- A saved review or a file is refused as it's read if its remarks share an id or aren't in rising
  order of number. So is one with a join that has no title, has fewer than two remarks, or has one
  that's missing or in another join.

A change can still be lost with no warning:

- If two tabs save within a few milliseconds of each other.
- If the browser is killed within two seconds of it, or within a minute if it refuses the page
  IndexedDB, which holds the copy that outlasts a crash.
- If it's made in the moment after the page opens from a crash. The page may show an earlier review
  for a fraction of a second, and the latest then replaces it.
- If it's made on an older version of the page, such as a tab that was left open, once this version
  has saved a change. What the older version saved stays in the browser, and takes up some of the
  5 MB that a site may keep.

## Where the proofs stop

The proofs say nothing about a call that panics, as when a coordinate overflows. Those about boxes
assume that a layout is used with its own screen. These gaps are besides those of the page itself:

- **Widths and pins.** Tests check where the elements are at every width, that no two share an id,
  and that each has 15 places. Each moment of a glide is proved, but not its timing or which two
  layouts it's between. The pins' spaces are proved, but not the measuring of the scale, or that the
  browser draws each pin whole and within its space.
- **Joins.** Once a saved review has been fitted to the mockups, it's proved that no change makes a
  join span components. It's only tested that the review is fitted as it's read, that fitting keeps
  the sound joins, and which remarks the others keep. The same goes for what a title starts as, and
  for a ticked row bringing all its remarks.
- **Renumbering.** That the hidden remarks keep their order is only tested.
- **Sharing.** Each list is proved to have just the rows that it should, but not their order, or that
  none is there twice. Under Joined, which remarks match yours is only tested, and a slip there could
  leave a join out. So is remembering deletions after a reload, or in an older review.
- **Take all.** Which rows it passes over is proved one row at a time, given what counts as taken.
  Noting that, comparing it with a remark or a join as that now stands, and forgetting it are only
  tested. So is that it takes just the other rows, and that taking several is as safe as taking one.
- **The focus.** Which row gets it is proved, and that one does unless none of the old rows is left.
  Noticing that a row has left, and moving the focus, are only tested.

Two rules are checked on every call. A remark that you add or edit must have words and a device, and
two versions must disagree on a device before you take a teammate's status for it.

The tests kill Chromium to try a crash, and read back what it prints. A power cut hasn't been tried,
and touch was emulated, with no real phone.

## The code

In site/src, `rules` has the plain values and functions, `mockups` the four designs, `state` the
vars, and `views` the markup. Every change to the review goes through `state/store.stet`, which
saves it, and `state/history.stet` makes it a step of Undo. Each file's tests are beside it, and
`helpers.tests` has what they share.

The mockups are laid out by `rules/layout.stet` and not by the browser, so the drawing, the pointer
and the pins all use the same boxes. That measures text as Helvetica, Arial or Liberation Sans, and
words fit less well on a device that has none of those.

It uses Stet's look, panes, tree_view, undo, uploads, icons, avatar, dialog, toasts, tabs, menus,
tooltips and shortcuts. Three parts that might have fitted are left out:

- **extra/data_table,** because the change list is a document with pictures and one fixed order,
  and has no columns to sort.
- **extra/diff_view,** because it draws prose as one text with the old words struck out, or else as a
  file of code. Share shows two versions whole, and neither is the older, so it marks each one with
  Stet's `diff.words`.
- **extra/zoomable,** because it pans on a drag, and here a drag draws a box.
