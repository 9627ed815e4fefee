# Critique Across Screen Sizes

Pin design feedback to the parts of a mockup, and watch it follow them through phone, tablet and
desktop layouts. The mockups are four screens of Tarn, a made-up site for renting cabins, and a
first visit has a sample review of them. It's a web page with no server, written in Stet, whose
pages are experimental. It has only been tried in Chromium.

    stet run --watch
    stet prove --thorough
    stet test --thorough --scripts

The scripts in test/ drive Chromium themselves, and need Python 3.

## Using it

- **Click an element, or drag a box around several.** Write a remark, tick the widths where the
  problem shows, and give it a severity. A tap does what a click there would, though the browser may
  give one that's very near a pin to that pin. With a finger, start a box sideways, since up and down
  scrolls. **Layers** reaches any element from the keyboard, even a hidden one.
- **Resizing the window,** or turning a tablet, leaves the focus and the caret where they were.
- **Change the width** with the buttons, the ruler or the play button. Click a pin to follow it.
- **A square marker such as ×3** holds an element's remarks where there's no room for a pin each.
  It has the color of the worst that's open on that device, and is hollow if none is. Click it, or
  press Enter on it, to choose one. The one that you follow gets its own pin, just above the marker.
- **Resolve** a remark for one device at a time. Its card also lists what's open about the same
  component on every screen.
- **Change list** is what the designer leaves with. Filter it, join rows that ask for the same
  change, renumber it, copy it as Markdown, or print it.
- **Share** saves the review to a file, and adds the new remarks from teammates' files. It lists
  whatever else differs, and you choose what to take.

The review is saved in the browser, and a change that's two seconds old outlasts a crash. A
half-written remark lasts until a reload. Undo keeps 100 steps, until a reload or another tab's
change. If this tab missed that change, Undo and Redo leave the saved review alone, show it, and say
why. But a tab that has changes which couldn't be saved goes on showing its own copy, with its
warning. The browser asks before you leave words that aren't saved, though a phone may not. Press
`?` for the shortcuts.

## Joining remarks

On the change list, tick two or more rows of one component, press **Join**, and give the change a
title. From the keyboard, Space ticks a row, and Enter on its box presses Join.

- A joined change has two or more remarks, all of one component, and no remark is in two. "No longer
  in the mockups" can't be joined. Joining and separating change no remark.
- A joined row brings all its remarks, even those that the filter hides. A ticked row that the filter
  hides altogether isn't joined.
- The title can't be blank, and can be edited later. It starts as the first ticked joined row's title,
  or else the first ticked row's words, in the list's order.
- The filter goes remark by remark, and each that it admits is on the list just once. A joined row
  shows those by number, and says how many it leaves out. Its severity is the worst of those shown.
  Rows that tie go by the lowest number shown.
- The summary, the totals and the Change list tab count a joined change once. In Markdown it has one
  checkbox, which is ticked just when each shown remark's would be. Pins, the screens' counts and
  Also open on still go remark by remark, and a joined remark's card gives the title.
- The row has a button for each device that any of its remarks ticks, shown or not. If any is open
  there, it resolves them all there, and otherwise it reopens them. It changes no other device, and
  no other remark. Each remark keeps its own buttons.
- **Separate** takes one remark out. So does deleting it, or moving it to another component, by your
  edit or by Take theirs. A change that's left with one remark is a plain row, and loses its title.
- Joins are saved, and each of these actions is one step of Undo.
- Joining, editing a title, resolving a joined row and taking a teammate's join are refused, with a
  message, if another tab has changed how those remarks are joined since you saw them.
- If the mockups change under a saved review, a joined change keeps its remarks in the component
  that has most of them. The rest become plain rows, as does any whose element has gone.

## Renumbering

**Renumber**, on the change list, numbers the remarks that are showing 1, 2, 3 and so on, from top to
bottom. Each remark in a joined row gets its own number, in its turn.

- It changes nothing about a remark but its number. Straight after it, the list has the same rows in
  the same order, and its numbers run from 1 with no gap.
- Remarks that the filter hides, such as resolved ones, take the numbers after the list's, in the order
  of their old ones. So no two remarks share a number.
- The new numbers appear everywhere at once, and whatever goes in order of number follows them. They
  don't keep up with the list until you press it again.
- It doesn't ask first. It's saved, and is one step of Undo. The message counts each remark that got a
  new number, whether it's showing or not. If none would, it says that they're in order already, and
  adds no step.
- Either way, the next remark gets the number after the highest, even if a deleted one had that.
- The button is disabled while the list is empty, even if that's the filter's doing, and isn't printed.
- If this tab missed another's change, it numbers the list with that change in it, and shows that.
- Ticks, the followed pin, an edit that's under way and the keyboard's focus stay with their remarks.
- Numbers belong to your copy. A teammate's remarks are matched with yours whatever their numbers are.

## Adding a teammate's file

Its new remarks arrive at once, none of yours changes, and nothing is joined or separated. A remark
that you deleted, singly or by Start an empty review, isn't new. The message says how many remarks
were added, how many differ, how many were left out as deleted, and how many joined changes differ.
Share then shows up to four lists for each file.

| List | Has a row for | Taking theirs |
|-|-|-|
| Edited | Each remark whose words, element, severity or ticked devices differ. It shows both versions, and marks what differs. | Acts as your own edit would, so it keeps your number, the author and what you've resolved on devices that stay ticked. |
| Resolved or reopened | Each remark and device that's open in one copy and resolved in the other. | Sets just that device. |
| Deleted here | Each remark that you deleted and the file still has. | Adds it as the file has it, with the next number. |
| Joined | Each of their joined changes, cut down to the remarks that you have under the same component as they do, if two or more are left and you don't have exactly that change with that title. It shows their title, your numbers, and any changes of yours that it would alter. | Makes just those remarks one change with their title, and takes them out of any other. |

- Rows go by your numbers, except under Deleted here. Take theirs and Take all are one step of Undo
  each.
- Take all passes over any row that would change something you've taken from another file, by either
  button. That row stays listed and says why, and its own Take theirs still works. Take all is
  disabled when only such rows are left. **Closing Share forgets what was taken,** so add your
  teammates' files in one go.
- What you've taken is an edit's words, element, severity and ticked devices, or one device's status,
  or the whole of a remark that you'd deleted, or a join. So an edit is also passed over if it would
  untick that device, or move a remark out of that join. Each counts until something else replaces
  it. New remarks arrive by themselves, and don't count.
- Undo doesn't work while Share, or any other dialog, is open. Close Share, undo, and add the file
  again to see its lists.
- The lists always compare the file with your review as it now stands. Closing Share leaves the rest
  as you have it.
- A version with no words or no device is never offered. If a new remark is like that, its whole file
  is refused: nothing is added, not even its sound differences are listed, and the message gives that
  remark's number.
- A teammate's deletion deletes nothing of yours. Add the sample remarks brings back deleted ones.
- A join of yours that they lack isn't listed. Nor is one of theirs that couldn't be made here, since
  it spans components in these mockups.
- The message counts what was listed when the file was added, and leaves out a count of none. Spaces
  around a remark's words or a title are no difference.
- If another tab has edited a remark and this tab missed it, taking their edit is refused, as is all
  of a Take all that includes it. The row then shows the newer version.
- Older files and saved reviews still open, with no joins. The oldest reviews have no record of
  deletions, so the sample's missing remarks count as deleted, and any other that was deleted back
  then is new again.

## Its rules

The proofs are of the rules' own code, in site/src/rules. **The page around that code is only tested.**
So for every rule below, these aren't proved:

- That a button, a form or the pointer passes on the right remark, device, filter or point.
- What's then shown: pins, cards, rows, counts, messages, pictures, print and the Markdown.
- Saving, reloading, reading a file, Undo, and two tabs at once.

The proofs also say nothing about a call that panics, as when a coordinate overflows. Those about
boxes assume that a layout is used with its own screen. The last column has each rule's other gaps.

### Boxes and pins

| Rule | Proved | Only tested |
|-|-|-|
| A dragged box attaches to the smallest group containing everything it fully encloses. | That rule, with the groups as they are in the design. Hidden elements don't count. If a group is no larger than its one visible element, a box around that element picks the group. Nothing is picked only if nothing is enclosed. If the box encloses things in several frames, it goes to the one of those that it spans most of. | Where each frame and element is. |
| Pins stay on their element at every width, and are listed separately when it's hidden. | At any width, a remark is listed separately if the design hides its element, or a group around it. Otherwise it's in exactly one pin or marker, which points inside that element. | Where the elements are, at every width from 320 to 1440. That no two share an id, and that no pin is cut off. |
| When the width changes, each element glides from its old place to its new one. | At each moment, its place and size are the right share of the way, to within a pixel. So is the frame's size. An element that was hidden starts at its new place, and one that will be hidden goes at once. | The timing, and which two layouts it glides between. |
| Pins on one element never overlap. | At any scale, each has its own space, with 4 px to spare. A marker's space also has room for any one of its pins. | That the browser draws a pin within its space, and measuring the scale. |
| A marker shows the worst that's open. | It has the worst severity among its remarks that are open on that device, or none if none is open. | |
| Remarks get a pin each where there's room, and keep clear of other elements' pins where they can. | The smallest elements go first. Each pin or marker takes the first clear place in its element, or else the one that overlaps least. Remarks share a marker only if one of their pins, placed in turn, finds no clear place. | That an element has 15 places. That Tab reaches a buried pin and brings it to the top. |

### Remarks

| Rule | Proved | Only tested |
|-|-|-|
| Resolving a remark for phones leaves it open for other widths. | Resolving or reopening sets that one device in that one remark, if it's ticked, and changes nothing else. A remark counts as resolved when it's resolved somewhere and open nowhere. | |
| Editing or deleting a remark leaves the others alone. | That rule. An edit saves the words, element, severity and devices given, and keeps the number and the author. A newly ticked device is open, and one that stays ticked is as it was. | |
| An edit doesn't replace a version that you haven't seen. | It's refused, and changes nothing, if the remark's words, element, severity or devices have changed since you saw them. Otherwise it isn't refused. | Asking whether to replace that version, or to drop your new words. |
| A remark starts on the element that you pointed at, and what you type goes into it. | Nothing, apart from the rule for boxes above. | That a tap does what a click does, and that the focus and the caret outlast a resize. Touch was emulated, with no real phone. |
| A remark needs words and a device. | A file is refused whole if one of its new remarks lacks them, and is otherwise added. For a remark that you add or edit, the rule is checked on every call. | The form's refusal. |

### The change list

| Rule | Proved | Only tested |
|-|-|-|
| Each remark that the filter admits is listed once, and no other is. | That rule. A device's filter admits what's open there, and Include resolved adds what's resolved there. All widths admits what's open anywhere, and Include resolved adds all the rest. | |
| The list is ordered by component and severity. | Each component has one section, and a remark goes under the nearest one around its element. The worst come first, among both sections and rows. Ties go by a section's name, or a row's lowest number. A joined row shows its admitted remarks by number, and is as severe as the worst of them. | |
| On paper, a heading is on the same page as its first row. | Nothing. | All of it, by reading back what Chromium prints. |
| A joined change has two or more remarks, all of one component, and no remark is in two. | That rule, and that its title isn't blank. Any two or more remarks of one component in the mockups can be joined, and no others can. Once a saved review has been fitted to the mockups, no join, edit or other change breaks the rule. | That a saved review is fitted as it's read. That fitting keeps the joins that are still sound, and which remarks the others keep. |
| Joining and separating change no remark. | That rule. Joining makes just those remarks one change, and takes them out of any other. A remark leaves when it's separated, deleted or moved to another component. The rest keep their join and title, if two or more are left. | That a ticked row brings all its remarks. What the title starts as. |
| Resolving a joined change for one device changes no other device, and no remark outside it. | That rule, and that it sets the device in each of its remarks that ticks it. The row is open on a device when any of its remarks is, shown or not. | |
| Renumbering changes nothing about a remark but its number. | That rule. No remark comes or goes, and the joins and the record of deletions stay as they were. It counts just the remarks whose number changed. | That an edit which was begun before stays with its remark. |
| Straight after Renumber, the list has the same rows in the same order, and its numbers run from 1 with no gap. | That rule, under any filter. The hidden remarks take the numbers that follow, and the next number is the one after the highest. | That the hidden remarks keep their order. |

### Sharing

| Rule | Proved | Only tested |
|-|-|-|
| Adding a file changes no remark of yours, and brings back none that you deleted. | That rule, and that your joins stay as they were. Every other remark of theirs arrives, in order, with only its number changed. Deleting a remark or emptying the review is remembered. No two remarks share an id or a number. | That deletions are still remembered after a reload, or in an older review. |
| Every usable difference is listed, and taking one changes nothing else. | Edited, Resolved or reopened, and Deleted here each list all the differences of their kind, and no others. A version with no words or no device is left out. Taking a row does what the table under "Adding a teammate's file" says, and changes no other remark. It's refused only if it's an edit, and yours has been edited since it was listed. | The rows' order, and that none is there twice. Take all. |
| While Share is open, Take all never undoes what you took from another file. | In any of the four lists, a row is passed over just when taking it would change something that counts as taken from another file. | What counts as taken: noting it, comparing it with a remark or a join as that now stands, and forgetting it. That Take all takes just the other rows, and that taking several together is as safe as taking one. |
| Joined offers each of their changes that could be made here. | Each row can be joined here, isn't a change that you have already, and has their title. It names each change of yours that it would alter. Each join of theirs gets a row, if the remarks that match yours can be joined and aren't that change already. | Which remarks match, by being under the same component in both copies. A slip there could leave a join out. The rows' order, that none is there twice, and taking them. |

### Saving, Undo and the keyboard

| Rule | Proved | Only tested |
|-|-|-|
| A change that's two seconds old outlasts a crash. | Nothing. | All of it, by killing Chromium. That a review which an older version saved still opens. |
| Undo and Redo never erase another tab's work. | Nothing. | All of it, whether this tab heard of the other's save or missed it. |
| When a row or card leaves, the focus moves to the next, or else the one before. | Which row is chosen, given the rows before and after. One always is, unless none of the old rows is left. | Noticing that a row has left, and moving the focus. That the focus stays with its remark when the numbers change. |

A change can still be lost with no warning:

- If two tabs save within a few milliseconds of each other.
- If the browser is killed within two seconds of it, or within a minute if it refuses the page
  IndexedDB, which holds the copy that outlasts a crash. A power cut hasn't been tried.
- If it's made in the moment after the page opens from a crash. The page may show an earlier review
  for a fraction of a second, and the latest then replaces it.
- If it's made on an older version of the page, such as a tab that was left open, once this version
  has saved a change. What the older version saved stays in the browser, and takes up some of the
  5 MB that a site may keep.

Two more things are checked at run time:

- A saved review or a file is refused as it's read if its remarks share an id or aren't in rising
  order of number. So is one with a join that has no title, has fewer than two remarks, or has one
  that's missing or in another join.
- Taking a teammate's status for a device checks that the two versions disagree on it.

## Where the brief was silent

- A phone is 320 to 599 px wide, a tablet 600 to 1023, and a desktop 1024 to 1440.
- What a box only cuts across doesn't count, and nor does anything hidden.
- A box around one element attaches to that element, as a group of one. But if its group shows
  nothing else and is no larger, the box picks the group, as with Cabin's main photo on a phone.
- A box can begin anywhere beside or between the frames, up to 24 of the window's pixels above them
  or below the tallest, or on a strip. A plain click in those places starts no remark. If a box spans
  two frames equally, it goes to the one on the left.
- If another tab or Undo changes a remark while you're editing it, Save asks before replacing that.
  If they delete it, Save adds it afresh, with a new number, and open on each ticked device.
- A pin near the top of a mockup may stick out above it, but stops short of the strip with the
  width and the hidden pins, until you scroll. Those are round, as they point at nothing.
- The followed remark's pin is on top of all others, and next is one that's hovered or focused.
- The smallest elements get their pins first. Each pin takes the first of 15 places in its element
  that's clear of the pins so far, and if any of an element's pins finds none, they share a marker.
  The limit is that no pin moves aside for a later one, or looks at the next frame. So there can be
  a marker where some other choice of places would have fitted a pin each. And where small elements
  crowd together, a lone pin or a marker takes the place that overlaps least, and in a tiny frame it
  can hide another. On a phone, that can happen under All three with about twenty remarks on a
  screen. Tab and the cards still reach that one, and a single frame has more room.
- A problem may show at a width where its element is hidden, since that may be the problem.
- A remark belongs to the nearest shared component around its element, or else to its page.
- Components whose worst remarks are equally severe are in alphabetical order, except that "No
  longer in the mockups" comes last in a tie.
- When the row or card that has the focus leaves, the focus moves to the next, or else the one before,
  and never onto a button that resolves or deletes. That's for the keyboard. After a click, the page
  doesn't go to the next row, which may have moved far down the list.
- A frame's strip says how many pins are hidden there, since it may not have room to show them all.
- Where an element is hidden on the device that its picture would be from, the picture is from
  another, and says so, on paper too.
- On paper, the change list says where each remark is open, and where it's resolved. A component's
  heading and its "Used on" line are on the same page as the start of its first row.
- A remark whose element has left the mockups stays on the change list, in a section of its own.
  From there it can be deleted, or edited and moved to another element.
- A review that was saved with a remark that has no words or no device still loads. One with no
  device is neither open nor resolved, and says so until it's edited. The change list shows it only
  under All widths, with Include resolved.

## The code

In site/src, `rules` has the plain values and functions, `mockups` the four designs, `state` the
vars, and `views` the markup. The mockups are laid out by `rules/layout.stet` and not by the
browser, so the drawing, the pointer and the pins all use the same boxes. That measures text as
Helvetica, Arial or Liberation Sans, and words fit less well on a device that has none of those.

It uses Stet's look, panes, tree_view, undo, uploads, icons, avatar, dialog, toasts, tabs, menus,
tooltips and shortcuts. Three parts that might have fitted are left out:

- **extra/data_table,** because the change list is a document with pictures and one fixed order,
  and has no columns to sort.
- **extra/diff_view,** because it draws prose as one text with the old words struck out, or else as a
  file of code. Share shows two versions whole, and neither is the older, so it marks each one with
  Stet's `diff.words`.
- **extra/zoomable,** because it pans on a drag, and here a drag draws a box.
