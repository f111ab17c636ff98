// The strokes, styles and alphabets that more than one file of tests uses.
import ../alphabets { Grid, Habit, Move, Point, Stroke, Style }
import ../demo/main { styles }
import ../stock

pub fn path(x: Int, y: Int, take moves: List<Move>) -> Stroke {
  Stroke { start: Point { x, y }, moves }
}

pub fn demo_styles() -> List<Style> { styles().map(((_, style)) => style) }

pub fn temple() -> Style { demo_style("Temple") }

pub fn seal() -> Style { demo_style("Seal") }

fn demo_style(title: Str) -> Style {
  (styles().first_where(((name, _)) => name == title) else panic("the demo has no {title}")).1
}

// Square strokes on 3 by 3, with the defaults.
pub fn plain() -> Style {
  Style { grid: Grid { columns: 3, rows: 3 }, strokes: stock.square }
}

// Each stroke is one segment, so the search can reach any figure of upright and level lines.
pub fn sticks() -> Style { Style { ..plain(), strokes: [[:down], [:right]] } }

// It has just nine drawings, of which the box is the largest.
pub fn one_cell() -> Style {
  Style { ..sticks(), grid: Grid { columns: 2, rows: 2 }, min_distance: 1 }
}

// Uprights and slants, with room for 30 distinct characters.
pub fn runes(take habits: List<Habit> = []) -> Style {
  Style {
    grid: Grid { columns: 3, rows: 4 },
    strokes: [[:down, :down], [:down_right], [:down_left], [:right]],
    habits,
    min_distance: 3,
    mirrors: [:left_right],
  }
}
