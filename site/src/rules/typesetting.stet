// Measures and wraps a mockup's text. That's done here, and not by the browser, so that a layout is
// a plain value, which is the same for every reviewer.

pub table Style | size: Int | line_height: Int | is_bold: Bool {
  display       | 52        | 56               | true
  title         | 32        | 38               | true
  heading       | 22        | 28               | true
  lead          | 19        | 28               | false
  strong        | 16        | 24               | true
  body          | 16        | 24               | false
  caption       | 14        | 20               | false
  fine_print    | 11        | 16               | false
}

// The widths of the characters from the space to the tilde, in thousandths of the font's size. They
// are the same in Helvetica, Arial and Liberation Sans, which are what a mockup is drawn in.
const regular_widths = [
  278, 278, 355, 556, 556, 889, 667, 191, 333, 333, 389, 584, 278, 333, 278, 278,
  556, 556, 556, 556, 556, 556, 556, 556, 556, 556, 278, 278, 584, 584, 584, 556,
  1015, 667, 667, 722, 722, 667, 611, 778, 722, 278, 500, 667, 556, 833, 722, 778,
  667, 778, 722, 667, 611, 722, 667, 944, 667, 667, 611, 278, 278, 278, 469, 556,
  333, 556, 556, 500, 556, 556, 278, 556, 556, 222, 222, 500, 222, 833, 556, 556,
  556, 556, 333, 500, 278, 556, 500, 722, 500, 500, 500, 334, 260, 334, 584,
]

const bold_widths = [
  278, 333, 474, 556, 556, 889, 722, 238, 333, 333, 389, 584, 278, 333, 278, 278,
  556, 556, 556, 556, 556, 556, 556, 556, 556, 556, 333, 333, 584, 584, 584, 611,
  975, 722, 722, 722, 722, 667, 611, 778, 722, 278, 556, 722, 611, 833, 722, 778,
  667, 778, 722, 667, 611, 722, 667, 944, 667, 667, 611, 333, 278, 333, 584, 556,
  333, 556, 611, 556, 611, 556, 333, 611, 611, 278, 278, 556, 278, 889, 611, 611,
  611, 611, 389, 556, 333, 611, 556, 778, 556, 556, 500, 389, 280, 389, 584,
]

// This is a digit's width, and is near enough for the odd dash or times sign.
const other_width = 556

pub fn Style.width_of(self, text: Str) -> Int {
  widths = if @is_bold { bold_widths[..] } else { regular_widths[..] }
  var thousandths = 0
  for char in text.chars { thousandths += (widths.get(Int(char) - 32) else other_width) }
  (thousandths * @size).ceil_div(1000)
}

// Breaks text into lines between its words. A word that's wider than a line gets one to itself.
pub fn Style.wrap(self, text: Str, width: Int) -> List<Text> {
  var lines = List<Text>(), line = ""
  for word in text.words() {
    if line.is_empty() {
      line = word
    } else if @width_of("{line} {word}") <= width {
      line.add(" {word}")
    } else {
      lines.push(line)
      line = word
    }
  }

  lines.push(line)
  lines
}

expect Style.body.width_of("Hi") == 16 and Style.display.width_of("Hi") == 52
expect Style.body.wrap("000 000 000", 58) == ["000 000", "000"]
expect Style.body.wrap("000 000", 57) == ["000", "000"]
expect Style.body.wrap("unbreakable", 5) == ["unbreakable"]
