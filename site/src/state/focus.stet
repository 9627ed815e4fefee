// Keeps the keyboard's place when the row or card that has the focus leaves its list.
import ../rules/succession

// The id of the row that last had the focus in it.
var last_row: HtmlName? = none

pub fn enter(row: HtmlName) { @last_row = row }

// For anything else in a list's box that may be removed while it has the focus.
pub fn forget_row() { @last_row = none }

// `lists` has the rows' ids, and `box` is the id of what their focus falls to when one is removed.
// From there it goes to a whole row, and never to a button that a second Enter would press.
pub helper keep_in(box: Str, lists: List<List<HtmlName>>) {
  var drawn = List<HtmlName>()

  task hand_on {
    restart on lists

    before = replace(edit @drawn, lists.flat_map(rows => rows))
    held = before.find(@last_row else return) else return
    await next_draw()

    // After a click, the page shouldn't scroll away to a row that has moved.
    if Window.find("#{box}:focus-visible", "id").is_empty() { return }
    Window.focus(before[succession.heir(before, held, @drawn) else return])
  }
}
