// Draws a goat's coat from both sides, as it looks in the trough at dawn.
import ./coat { Brightness, Coat }
import ./contact { Part }

// The goat's left side. A letter stands for a part, and # for fur that nobody ever covers.
const outline = [
  `    ,-,-.                  `,
  `  _/##(__>                 `,
  ` /o###nnn\______________/) `,
  `(_ccc\nnnnSSbbbbbbbbhhhh\  `,
  `  \c/ \nnSSSSSFFFFFFFhhRR| `,
  `   V  |CCSSSSSFFFFFFFFRRR| `,
  `      |CCCSSSFFFFFFFF#RRR/ `,
  `       \###/BBBBBBBB\###/  `,
  `        |#|""""""""""|#|   `,
  `        |_|          |_|   `,
]

const legend = "# dust    = faint    : pale    . cream    (blank) white"

table part_drawn_as(letter: u8, is_left: Bool) -> Part? {
  'c' | _     => :chin
  'n' | _     => :neck
  'C' | _     => :chest
  'S' | true  => :left_shoulder
  'S' | false => :right_shoulder
  'F' | true  => :left_flank
  'F' | false => :right_flank
  'b' | _     => :back
  'B' | _     => :belly
  'h' | _     => :hips
  'R' | _     => :rump
  _   | _     => none
}

table ink(brightness: Brightness) -> Char {
  :faint => '='
  :pale  => ':'
  :cream => '.'
  :white => ' '
}

fn mirrored(letter: u8) -> u8 {
  at = `/\()<>`.find(letter) else return letter
  `\/)(><`[at]
}

fn paint(coat: Coat, row: [u8], is_left: Bool) -> Text {
  var painted = ""
  for letter in row {
    painted.push_char(match part_drawn_as(letter, is_left) {
      none => Char(letter)
      some(part) => if coat.patch(part) is some(patch) { ink(patch.brightness) } else { '#' }
    })
  }

  painted
}

pub fn draw(coat: Coat) -> Text {
  rows = outline.map(row => {
    turned = row.bytes.reversed().map(letter => mirrored(letter))
    "  {paint(coat, row.bytes, true)}    {paint(coat, turned, false).trim_end()}"
  })

  (rows + ["           left side                  right side", "", "    {legend}"]).join("\n")
}
