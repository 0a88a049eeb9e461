// Small tools for writing English to a plain terminal.
import unicode
import unicode/wrapping

const line_width = 78.0

pub fn paragraph(text: Str) -> Text {
  wrapping.at_spaces(text, line_width, word => F64(unicode.display_width(word))).join("\n")
}

expect paragraph("goat ".repeat(20)).lines().map(line => line.size) == [74, 24]
