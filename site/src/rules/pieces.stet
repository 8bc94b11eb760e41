// Works out what has to be cut for each strip: how long it is, and where in the pattern it starts.
// Strips and openings are measured along the run (room.stet).
import ./paper { Paper, Trim }
import ./parts { Part }
import ./room { Rect, Room }
import ./strips { Strip }

// Some or all of a strip's height, measured from the floor.
pub data Span { bottom: Int, top: Int }

pub fn Span.has(self, height: Int) -> Bool { @bottom <= height < @top }

pub spec fn covers(spans: [Span], height: Int) -> Bool {
  any span in spans { span.has(height) }
}

spec fn run_downward(spans: [Span]) -> Bool {
  every lower in 0..spans.size {
    every upper in 0..lower { spans[lower].top < spans[upper].bottom }
  }
}

// One unbroken length of paper. It's a whole strip, or else a short piece above or below an
// opening, and `tier` counts those from the top. `length` and `phase` include the trim.
pub data Piece { strip: Strip, tier: Size, span: Span, length: Int, phase: Int } where length > 0

pub fn Piece.is_short(self) -> Bool { @span.top - @span.bottom < @strip.height }

// Where this part of the piece is on the unfolded room, once it's trimmed.
pub fn Piece.rect(self, part: Part) -> Rect {
  Rect { left: part.left, right: part.right, bottom: @span.bottom, top: @span.top }
}

// What's written on the back of the piece, such as "7", or "8a" for a short one.
pub fn Piece.label(self) -> Text {
  if @is_short() { "{@strip.number}{Char(u8('a' + @tier))}" } else { "{@strip.number}" }
}

// An opening that's no taller than two trims saves nothing, since the pieces above and below it
// would be as long as a whole strip.
pub fn saves_paper(opening: Rect, strip: Strip, trim: Trim) -> Bool {
  opening.left <= strip.left and strip.right <= opening.right and opening.height() > 2 * trim
}

// Whether one opening spans the strip's full width at this height, and is worth cutting round.
spec fn is_open(openings: [Rect], strip: Strip, trim: Trim, height: Int) -> Bool {
  any opening in openings {
    opening.left <= strip.left
      and opening.right >= strip.right
      and opening.bottom <= height < opening.top
      and opening.top - trim > opening.bottom + trim
  }
}

// Whether the span is within the strip, and stops only at the strip's ends or at an opening.
pub spec fn is_unbroken(span: Span, run: Room, strip: Strip, trim: Trim) -> Bool {
  0 <= span.bottom < span.top <= strip.height
    and (span.top == strip.height or is_open(run.openings, strip, trim, span.top))
    and (span.bottom == 0 or is_open(run.openings, strip, trim, span.bottom - 1))
}

// The spans of a strip that need paper, from the top down.
fn spans_to_paper(run: Room, strip: Strip, trim: Trim) -> List<Span> {
  claim run_downward(result)
  claim every span in result { is_unbroken(span, run, strip, trim) }
  claim every height in 0..strip.height {
    covers(result, height) != is_open(run.openings, strip, trim, height)
  }

  var spans = [Span { bottom: 0, top: strip.height }].filter(span => span.top > 0)
  for opening in run.openings {
    if saves_paper(opening, strip, trim) { spans = without(spans, opening) }
  }

  spans
}

pub fn without(spans: [Span], opening: Rect) -> List<Span> {
  claim every height: Int {
    covers(result, height)
      == (covers(spans, height) and not (opening.bottom <= height < opening.top))
  }

  var kept = List<Span>()
  for span in spans {
    above = Span { bottom: max(span.bottom, opening.top), top: span.top }
    below = Span { bottom: span.bottom, top: min(span.top, opening.bottom) }
    if above.bottom < above.top { kept.push(above) }
    if below.bottom < below.top { kept.push(below) }
  }

  kept
}

// The pattern is level all round the room. On strip 1, its top is one trim above `ceiling`, which
// is the highest in the room.
pub spec fn is_measured(piece: Piece, ceiling: Int, paper: Paper, trim: Trim) -> Bool {
  piece.length == trim + piece.span.top - piece.span.bottom + trim
    and piece.phase
      == (ceiling - piece.span.top - paper.drop(piece.strip.number)).floor_mod(paper.period())
}

// Whether the strip has paper at every height but those where an opening spans it.
pub spec fn is_papered(run: Room, strip: Strip, trim: Trim, pieces: [Piece]) -> Bool {
  every height in 0..strip.height {
    pieces.any(piece => piece.strip == strip and piece.span.has(height))
      != is_open(run.openings, strip, trim, height)
  }
}

// Whether they go strip by strip, and down each strip with a gap after every piece. If so, no two
// overlap, and none is there twice.
pub spec fn are_in_hanging_order(pieces: [Piece]) -> Bool {
  every later in 0..pieces.size {
    every earlier in 0..later { hangs_before(pieces[earlier], pieces[later]) }
  }
}

spec fn hangs_before(first: Piece, next: Piece) -> Bool {
  first.strip.number < next.strip.number
    or (first.strip == next.strip and first.span.bottom > next.span.top and first.tier < next.tier)
}

pub fn for_strip(run: Room, strip: Strip, paper: Paper, trim: Trim) -> List<Piece> {
  claim are_in_hanging_order(result)
  claim is_papered(run, strip, trim, result)
  claim every piece in result { is_unbroken(piece.span, run, strip, trim) }
  claim every piece in result { piece.length <= strip.height + 2 * trim }
  claim every piece in result {
    piece.strip == strip and is_measured(piece, run.height(), paper, trim)
  }

  ceiling = run.height()
  var pieces = List<Piece>()
  for tier, span in spans_to_paper(run, strip, trim) {
    length = span.top - span.bottom + 2 * trim
    phase = (ceiling - span.top - paper.drop(strip.number)).floor_mod(paper.period())
    pieces.push(Piece { strip, tier, span, length, phase })
  }

  pieces
}

// The point of the pattern that a hung piece shows at this height.
pub spec fn shows(piece: Piece, height: Int, paper: Paper, trim: Trim) -> Int {
  (piece.phase + trim + piece.span.top - height).floor_mod(paper.period())
}

// What someone who looks at a seam would check. Whatever the two pieces' heights, the pattern runs
// straight across, or is exactly half a repeat lower on the right.
pub proof fn neighbors_match(
  left: Piece,
  right: Piece,
  ceiling: Int,
  paper: Paper,
  trim: Trim,
  height: Int,
) {
  require left.strip.number >= 1 and right.strip.number == left.strip.number + 1
  require is_measured(left, ceiling, paper, trim) and is_measured(right, ceiling, paper, trim)

  spec lower = if paper.matching is :half_drop { paper.repeat / 2 } else { 0 }
  claim shows(left, height, paper, trim) == shows(right, height - lower, paper, trim)

  // What a piece shows depends only on the height and its strip's drop.
  shows_level_pattern(left, ceiling, paper, trim, height)
  shows_level_pattern(right, ceiling, paper, trim, height - lower)

  // From an even strip to an odd one, two half drops have made a whole repeat.
  ignores_whole_periods(ceiling + trim - height - paper.repeat / 2, 1, paper.period())
}

proof fn shows_level_pattern(piece: Piece, ceiling: Int, paper: Paper, trim: Trim, height: Int) {
  require is_measured(piece, ceiling, paper, trim)

  spec drop = paper.drop(piece.strip.number)
  claim shows(piece, height, paper, trim)
    == (ceiling + trim - height - drop).floor_mod(paper.period())
}

proof fn ignores_whole_periods(n: Int, count: Int, period: Int) {
  require period > 0
  claim (n + count * period).floor_mod(period) == n.floor_mod(period)
}
