// Keeps the keyboard's place when the row or card that has the focus leaves its list.
import ../rules/succession

// Where the focus can rest. A row's `id` has a remark's number in it, which Renumber can give to
// another row, so it's known by its `name`.
pub data Stop { name: Text, id: HtmlName }

// The name of the row that last had the focus in it.
var last_row: Text? = none

pub fn enter(row: Stop) { @last_row = row.name }

// For anything else in a list's box that may be removed while it has the focus.
pub fn forget_row() { @last_row = none }

// `lists` has the rows, and `box` is the id of what their focus falls to when one is removed.
// From there it goes to a whole row, and never to a button that a second Enter would press.
pub helper keep_in(box: Str, lists: List<List<Stop>>) {
  var drawn = List<Stop>()

  task hand_on {
    restart on lists

    before = replace(edit @drawn, lists.flat_map(rows => rows)).map(row => row.name)
    held = before.find(@last_row else return) else return
    await next_draw()

    // After a click, the page shouldn't scroll away to a row that has moved.
    if Window.find("#{box}:focus-visible", "id").is_empty() { return }
    after = @drawn.map(row => row.name)
    heir = before[succession.heir(before, held, after) else return]
    Window.focus(@drawn[after.find(heir) else panic("the heir is listed")].id)
  }
}
