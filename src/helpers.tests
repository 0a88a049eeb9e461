// What the tests of several modules share.
import ./floor { Side, Spot }
import ./herd { Herd }

// Players' names, in the order that they board. The first eight fill a wagon.
pub const cast = ["Ada", "Bo", "Cy", "Di", "Ed", "Flo", "Gus", "Hal", "Io", "Jo", "Kit"]

// Returns a different name for each number, for crowds that outgrow the cast.
pub fn numbered_name(number: Int) -> Text {
  "Zz" + [1, 26, 676].map(place => "{Char(u8('a') + u8(number / place % 26))}").join("")
}

// Undoes the line wrapping, and leaves one space between words.
pub fn unwrapped(text: Str) -> Text { text.words().list().join(" ") }

// Finds a goat's ear tag in all that its player was told on boarding, once that's unwrapped.
pub fn tag_in(on_boarding: Str) -> Text {
  on_boarding.cut_text("connect and type: wake ").1 else panic("no tag was given: {on_boarding}")
}

// Ada is goat 0, and Bo is goat 1, on this side of her.
pub fn pair(side: Side) -> Herd {
  var herd = Herd()
  adas = Spot { column: 2, row: 2 }
  _ = herd.add("Ada", :awake, adas)
  _ = herd.add("Bo", :awake, adas.next(side) else panic("Ada is by a wall"))
  herd
}
