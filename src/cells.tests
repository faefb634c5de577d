// Reads back the styles that were drawn, which a frame's text leaves out.
import extra/tui { Frame, Style }

// Returns the style of each cell of this text, in the first place that the frame shows it, or of
// the cells that are some rows below those.
pub fn styles_of(frame: Frame, text: Str, rows_below: Size = 0) -> List<Style> {
  rows = frame.runs()
  for at, runs in rows {
    line = runs.map(run => "{run.text}").join("")
    (left, some(_)) = line.cut_text(text) else continue
    styles = rows[at + rows_below].flat_map(run => List.filled(run.text.char_count(), run.style))
    return copy styles[left.char_count()..left.char_count() + text.char_count()]
  }

  panic("the frame doesn't show {text}")
}
