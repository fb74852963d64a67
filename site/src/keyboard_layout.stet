// Where each key is on a full-size US keyboard.

// A key's column and width are counted in quarters of a letter's width.
pub data Cap { name: Text, row: Int, column: Int, width: Int }

// A number after a colon is a width other than 4, and _ is a gap.
const drawing = """
  Esc _ F1 F2 F3 F4 _:2 F5 F6 F7 F8 _:2 F9 F10 F11 F12 _:1 PrintScreen ScrollLock Pause
  ` 1 2 3 4 5 6 7 8 9 0 - = Backspace:8 _:1 Insert Home PageUp _:1 NumLock NumSlash NumStar NumMinus
  Tab:6 Q W E R T Y U I O P [ ] \\:6 _:1 Delete End PageDown _:1 Num7 Num8 Num9 NumPlus
  CapsLock:7 A S D F G H J K L ; ' Enter:9 _:14 Num4 Num5 Num6
  Shift:9 Z X C V B N M , . / Shift:11 _:5 Up _:5 Num1 Num2 Num3
  Ctrl:5 Super:5 Alt:5 Space:25 Alt:5 Super:5 Menu:5 Ctrl:5 _:1 Left Down Right _:1 Num0:8 NumDot NumEnter
  """

pub const caps: List<Cap> = lay_out()

fn lay_out() -> List<Cap> {
  var placed = List<Cap>()
  for index, line in drawing.lines() {
    var column = 1
    for word in line.words() {
      (name, size) = word.cut(':')
      width = (size else "4").to_int() else panic("a width is a number")
      if name != "_" { placed.push(Cap { name, row: index + 1, column, width }) }
      column += width
    }
  }

  placed
}

pub fn Cap.is_on_number_pad(self) -> Bool { @name.starts_with("Num") }

// What's printed on a key, where its name wouldn't fit.
pub fn Cap.legend(self) -> Text { short_name(@name) else @name.strip_prefix("Num") else @name }

table short_name(name: Str) -> Str? {
  "PrintScreen" => "PrtSc"
  "ScrollLock"  => "ScrLk"
  "PageUp"      => "PgUp"
  "PageDown"    => "PgDn"
  "Insert"      => "Ins"
  "Delete"      => "Del"
  "Up"          => "↑"
  "Down"        => "↓"
  "Left"        => "←"
  "Right"       => "→"
  "NumLock"     => "Num"
  "NumSlash"    => "/"
  "NumStar"     => "*"
  "NumMinus"    => "-"
  "NumPlus"     => "+"
  "NumDot"      => "."
  else          => none
}
