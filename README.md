# Critique Across Screen Sizes

Pin design feedback to the parts of a mockup, and watch it follow them through phone, tablet and
desktop layouts. The mockups are four screens of Tarn, a made-up site for renting cabins, and a
first visit has a sample review of them. It's a web page with no server, written in Stet, whose
pages are experimental. It has only been tried in Chromium.

    stet run --watch
    stet prove --thorough
    stet test --thorough --scripts

## Using it

- **Click an element, or drag a box around several.** Write a remark, tick the widths where the
  problem shows, and give it a severity. With a finger, start a box sideways, since up and down
  scrolls. **Layers** reaches any element from the keyboard, even a hidden one.
- **Change the width** with the buttons, the ruler or the play button. Click a pin to follow it.
- **A square marker such as ×3** holds an element's remarks where there's no room for a pin each.
  It has the color of the worst that's open on that device, and is hollow if none is. Click it, or
  press Enter on it, to choose one. The one that you follow gets its own pin, just above the marker.
- **Resolve** a remark for one device at a time. Its card also lists what's open about the same
  component on every screen.
- **Change list** is what the designer leaves with. Filter it, copy it as Markdown, or print it.
- **Share** saves the review to a file, and adds the new remarks from teammates' files. It doesn't
  bring in their edits or resolutions of remarks that you already have.

The review is saved in the browser. A half-written remark and the undo history last until a reload.
Press `?` for the shortcuts.

## Its rules

| Rule | Proved | Only tested |
|-|-|-|
| A dragged box attaches to the smallest group containing everything it fully encloses. | The group contains each visible element that's wholly in the box, and any other group that does so contains that group. Nothing is picked just when nothing is enclosed. | Building a screen's groups from its design, and turning the pointer's position into the mockup's pixels, from whichever corner the box begins. |
| Pins stay on their element at every width, and are listed separately when it's hidden. | In any layout, each remark is in just one pin or marker, whose point is inside its element's box, or is set aside if its element has no box. | The layouts, at every width from 320 to 1440. Choosing a screen's remarks, drawing the pins and the two lists, and that no pin is cut off. |
| Pins on one element never overlap, and a marker shows the worst that's open. | At any scale, the spaces kept for one element's pins don't overlap. A marker's severity is the worst among its remarks that are open on that device, and it has none just when none is open. | That a pin is drawn within its space, and measuring the scale. That remarks get a pin each where there's room, and keep clear of other elements' pins. A marker's count, color and menu. |
| Resolving a remark for phones leaves it open for other widths. | Resolving or reopening sets that remark's status on that device, if the problem shows there, and changes nothing else in any remark. Rewording one doesn't change its status on a device that it's still about. | That the buttons ask for the right remark and device. |
| The change list is ordered by component and severity. | Each change that it's given is listed once, in its component's one section. The worst come first, both in a section and among the sections. The default filter admits just the remarks that are open somewhere. | Finding an element's component, the other filters, the totals and the Markdown. |
| Pooling reviews loses no remark. | A merge leaves your remarks as they were, and ends with a remark for each id in theirs. No two remarks share an id or a number. | Saving, reading files, and undo. |

The proofs are in site/src/rules. Those about boxes assume that coordinates don't overflow an Int,
and that a layout is used with its own screen.

Where the brief was silent, it works like this:

- A phone is 320 to 599 px wide, a tablet 600 to 1023, and a desktop 1024 to 1440.
- A box around one element attaches to that element, as a group of one. What a box only cuts across
  doesn't count, and nor does anything hidden.
- A box can begin beside a frame, up to 24 of the window's pixels above or below it, or on its strip
  once the mockup has scrolled under that. A plain click in those places starts no remark.
- A pin near the top of a mockup may stick out above it, but stops short of the strip with the
  width and the hidden pins, until you scroll. Those are round, as they point at nothing.
- The followed remark's pin is on top of all others, and next is one that's hovered or focused.
- The smallest elements get their pins first. Each pin takes the first of 15 places in its element
  that's clear of the pins so far, and if any of an element's pins finds none, they share a marker.
  The limit is that no pin moves aside for a later one, or looks at the next frame. So where small
  elements crowd together, a lone pin or a marker takes the place that overlaps least, and in a tiny
  frame it can hide another. Tab still reaches that one, and a single frame has more room.
- A problem may show at a width where its element is hidden, since that may be the problem.
- A remark belongs to the nearest shared component around its element, or else to its page.
- Components whose worst remarks are equally severe are in alphabetical order.
- A remark whose element has left the mockups stays on the change list, in a section of its own.

## The code

In site/src, `rules` has the plain values and functions, `mockups` the four designs, `state` the
vars, and `views` the markup. The mockups are laid out by `rules/layout.stet` and not by the
browser, so the drawing, the pointer and the pins all use the same boxes. That measures text as
Helvetica, Arial or Liberation Sans, and words fit less well on a device that has none of those.

It uses Stet's look, panes, tree_view, undo, uploads, icons, avatar, dialog, toasts, tabs, menus,
tooltips and shortcuts. Two parts that might have fitted are left out:

- **extra/data_table,** because the change list is a document with pictures and one fixed order,
  and has no columns to sort.
- **extra/zoomable,** because it pans on a drag, and here a drag draws a box.
