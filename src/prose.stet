// Small tools for writing English to a plain terminal.
import unicode
import unicode/wrapping

const line_width = 78

fn wrap(text: Str, width: Int) -> List<Text> {
  wrapping.at_spaces(text, F64(width), word => F64(unicode.display_width(word)))
}

pub fn paragraph(text: Str) -> Text { wrap(text, line_width).join("\n") }

pub fn bullet(text: Str) -> Text { "- " + wrap(text, line_width - 2).join("\n  ") }

expect paragraph("goat ".repeat(20)).lines().map(line => line.size) == [74, 24]

pub fn join_and(items: [Text]) -> Text {
  if items.size <= 2 { return items.join(" and ") }
  "{items[..items.size - 1].join(", ")} and {items[items.size - 1]}"
}

expect join_and(["Ada"]) == "Ada"
expect join_and(["Ada", "Bo", "Cy"]) == "Ada, Bo and Cy"

pub fn capitalized(text: Str) -> Text {
  (first, size) = text.bytes.decode_char(0) else return ""
  "{unicode.title_char(first)}{text[size..]}"
}

expect capitalized("émile") == "Émile"
expect capitalized("") == ""
