// Traces round strips of land, to make the shapes that the map draws.
import ./district { Span }
import ./patches { Patches }

// Rows that touch one another, starting at `top`. A bend in the border can cut a patch into
// several.
data Piece { top: Int, spans: List<Span> }

pub fn of_district() -> Text { Piece { top: 0, spans: district.land }.path() }

// Returns an SVG path for each gauge, which is empty if the gauge has no land.
pub fn of_patches(patches: Patches) -> List<Text> {
  var pieces = List.filled(patches.areas.size, List<Piece>())
  for y, strips in patches.rows {
    for strip in strips { add_row(edit pieces[strip.owner], y, strip.span) }
  }

  pieces.map(own => own.map(piece => piece.path()).join(""))
}

fn add_row(edit pieces: List<Piece>, y: Int, span: Span) {
  if pieces.last() is some(last) and last.is_continued_by(y, span) {
    pieces[pieces.size - 1].spans.push(span)
  } else {
    pieces.push(Piece { top: y, spans: [span] })
  }
}

fn Piece.is_continued_by(self, y: Int, span: Span) -> Bool {
  y == @top + @spans.size
    and @spans.last() is some(above)
    and above.from < span.to
    and span.from < above.to
}

// The path goes down the east side and up the west, exactly along the edges of the plots.
fn Piece.path(self) -> Text {
  var path = "M{@spans[0].from} {@top}H{@spans[0].to}"
  for i in 1..@spans.size {
    if @spans[i].to != @spans[i - 1].to { path.add("V{@top + i}H{@spans[i].to}") }
  }

  path.add("V{@top + @spans.size}H{@spans[@spans.size - 1].from}")
  for i in reverse 1..@spans.size {
    if @spans[i].from != @spans[i - 1].from { path.add("V{@top + i}H{@spans[i - 1].from}") }
  }

  path + "Z"
}
