import ./device { everywhere, per_device }
import ./part { Flow, Part, group, row, text }

fn block(name: Str, height: Int) -> Part {
  Part { name, content: :photo(:lake, everywhere(height)) }
}

fn boxes(root: Part, width: Width) -> List<Text> {
  Layout(Screen(root, :home_page), width).boxes.map(entry => match entry {
    some(box) => "{box.x},{box.y} {box.width}x{box.height}"
    none => "hidden"
  })
}

test "a group stacks on a phone, is a grid on a tablet, and hides what it's told to" {
  blocks = [block("A", 50), block("B", 70), block("C", 30).only_on([:tablet])]
  root = group("Page", blocks, flow: per_device(Flow.stack, :grid(2), :row), gap: 20, padding: 10)
  expect boxes(root, 599) == ["0,0 599x160", "10,10 579x50", "10,80 579x70", "hidden"]
  expect boxes(root, 600) == ["0,0 600x140", "10,10 280x50", "310,10 280x70", "10,100 280x30"]
}

test "a row shares out what's left, and centers its parts with all that's in them" {
  nested = group("B", [block("Inner", 20)]).sized(:share(2))
  root = row("Page", [block("A", 100).sized(:fixed(80)), nested, block("C", 60)], gap: 10)
  expect boxes(root, 400)[1..] == ["0,0 80x100", "90,40 200x20", "90,40 200x20", "300,20 100x60"]
}

test "parts wrap when the next one doesn't fit" {
  blocks = [block("A", 10).sized(:fixed(200)), block("B", 10).sized(:fixed(190))]
  root = group("Page", blocks, flow: everywhere(Flow.wrap), gap: 10)
  expect boxes(root, 400)[2] == "210,0 190x10"
  expect boxes(root, 399)[2] == "0,20 190x10"
}

test "a text's box is no wider than its words" {
  expect boxes(row("Page", [text("A", :body, "Hi").sized(:share(1))]), 400)[1] == "0,0 16x24"
}

test "a whole screen that's hidden on a device has no boxes there" {
  root = group("Page", [block("A", 50)]).only_on([:tablet])
  expect boxes(root, 599) == ["hidden", "hidden"]
  expect boxes(root, 600) == ["0,0 600x50", "0,0 600x50"]
}
