// Reads back what an SVG picture draws.

pub fn between(text: Str, before: Str, after: Str) -> Str {
  (text.cut_text(before).1 else panic("no {before}")).cut_text(after).0
}

pub fn number(text: Str) -> F64 { text.to_float() else panic("not a number: {text}") }

pub data Spot { x: F64, y: F64 }

pub fn path_in(picture: Str) -> Str { between(picture, ` d="`, `"`) }

// Returns the two ends of each line or curve, in the order that they're drawn. Each command of the
// path ends with an x and a y, which are relative unless it's an M.
pub fn lines_in(picture: Str) -> List<(Spot, Spot)> {
  commands = path_in(picture).replace("M", ";M ").replace("l", ";l ").replace("a", ";a ")
  var lines = List<(Spot, Spot)>(), pen = Spot { x: 0.0, y: 0.0 }
  for command in commands.trim_prefix(";").split(';') {
    [x, y] = command.words().list().last_items(2).map(word => number(word)) else panic("no point")
    if command.starts_with("M") {
      pen = Spot { x, y }
    } else {
      end = Spot { x: pen.x + x, y: pen.y + y }
      lines.push((pen, end))
      pen = end
    }
  }

  lines
}
