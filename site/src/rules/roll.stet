// One roll, and where it's cut. Here and in the searches, every point on a roll is measured from
// its loose end, before the spoiled paper is cut off.
import ./paper { Paper }
import ./pieces { Piece }

pub data Cut { start: Int, piece: Piece }

pub fn Cut.end(self) -> Int { @start + @piece.length }

// `phase` is the point of the pattern at the loose end.
pub type Roll { pub readonly paper: Paper, pub readonly phase: Int, pub readonly cuts: List<Cut> }
  // Each piece lies wholly on the roll, and starts at its own point in the pattern.
  claim every cut in @cuts { can_start(@paper, @phase, cut.piece, cut.start) }
  // No paper is used twice, and no roll is bought for nothing.
  claim every later in 0..@cuts.size {
    every earlier in 0..later {
      @cuts[earlier].start + @cuts[earlier].piece.length <= @cuts[later].start
    }
  }
  claim @cuts.size > 0
  // No more than one repeat of good paper is skipped before the first cut, and less than one before
  // any other.
  claim @cuts[0].start <= @paper.spoiled + @paper.repeat
  claim every i in 1..@cuts.size {
    @cuts[i].start - @cuts[i - 1].start - @cuts[i - 1].piece.length < @paper.period()
  }
  claim if @paper.roll_start is :pattern_top { @phase == 0 }

// Whether the roll's pattern, at `start`, is at the point that the piece has to begin with.
pub spec fn is_match(paper: Paper, roll_phase: Int, piece: Piece, start: Int) -> Bool {
  has_phase(paper, roll_phase, piece.phase, start)
}

spec fn has_phase(paper: Paper, roll_phase: Int, phase: Int, point: Int) -> Bool {
  (phase - roll_phase - point).floor_mod(paper.period()) == 0
}

spec fn can_start(paper: Paper, roll_phase: Int, piece: Piece, start: Int) -> Bool {
  paper.spoiled + paper.lead_in() <= start
    and start + piece.length <= paper.length
    and is_match(paper, roll_phase, piece, start)
}

// Whether the piece could be cut from this roll's waste, starting there.
spec fn Roll.has_room(self, piece: Piece, start: Int) -> Bool {
  can_start(@paper, @phase, piece, start) and every cut in @cuts {
    start + piece.length <= cut.start or cut.start + cut.piece.length <= start
  }
}

pub spec fn Roll.is_too_full(self, piece: Piece) -> Bool {
  every start: Int { not @has_room(piece, start) }
}

// The first point, at or after `from`, where the roll's pattern is at this phase.
pub fn next_match(paper: Paper, roll_phase: Int, phase: Int, from: Int) -> Int {
  claim from <= result < from + paper.period() and has_phase(paper, roll_phase, phase, result)
  claim every point in from..result { not has_phase(paper, roll_phase, phase, point) }

  from + (phase - roll_phase - from).floor_mod(paper.period())
}

// The phase of a new roll whose first piece starts at `first_phase`. A roll that may start anywhere
// is planned for the worst case, in which its good paper has just missed that point.
pub fn roll_phase_for(paper: Paper, first_phase: Int) -> Int {
  match paper.roll_start {
    :anywhere => (first_phase - paper.spoiled).floor_mod(paper.period())
    :pattern_top => 0
  }
}

// Even a new roll is too short for this piece. It would have to be `needed` long.
pub data TooShort { piece: Piece, needed: Int }

// How much of a new roll the piece takes, with what's spoiled or has to be skipped before it.
pub spec fn length_needed(piece: Piece, paper: Paper) -> Int {
  skipped = match paper.roll_start {
    :anywhere => paper.repeat
    :pattern_top => (piece.phase - paper.spoiled).floor_mod(paper.period())
  }

  paper.spoiled + skipped + piece.length
}

pub spec fn is_true_refusal(refusal: TooShort, paper: Paper) -> Bool {
  refusal.needed == length_needed(refusal.piece, paper) and refusal.needed > paper.length
}

// Unwraps a new roll, and cuts its first piece.
pub fn Roll.new(paper: Paper, piece: Piece) -> Roll {
  claim if succeeds { result.paper == paper and result.pieces() == [piece] }
  claim if paper.spoiled + piece.length + paper.repeat <= paper.length { succeeds }
  claim if fails TooShort(refusal) { refusal.piece == piece and is_true_refusal(refusal, paper) }

  phase = roll_phase_for(paper, piece.phase)
  cut = Cut { start: next_match(paper, phase, piece.phase, paper.earliest_cut()), piece }
  if cut.end() > paper.length { fail TooShort { piece, needed: cut.end() } }
  Roll { paper, phase, cuts: [cut] }
}

pub fn Roll.pieces(self) -> List<Piece> { @cuts.map(cut => cut.piece) }

// Where the piece would start, if it can be cut from between these two points.
pub fn Roll.fit(self, piece: Piece, from: Int, to: Int) -> Int? {
  claim if result is some(start) {
    from <= start <= to - piece.length and is_match(@paper, @phase, piece, start)
  }

  claim if result is none {
    every start in from..=to - piece.length { not is_match(@paper, @phase, piece, start) }
  }

  if to - from < piece.length { return none }
  start = next_match(@paper, @phase, piece.phase, from)
  if start + piece.length <= to { start } else { none }
}

// A gap is the waste before the cut with that index, and the last gap is the roll's end.
pub fn Roll.fit_in_gap(self, piece: Piece, gap: Size) -> Int? {
  require gap <= @cuts.size

  from = if gap == 0 { @paper.earliest_cut() } else { @cuts[gap - 1].end() }
  to = if gap == @cuts.size { @paper.length } else { @cuts[gap].start }
  @fit(piece, from, to)
}

pub fn Roll.first_gap_for(self, piece: Piece) -> Size? {
  claim if result is none { @is_too_full(piece) }

  for gap in 0..=@cuts.size {
    invariant every start: Int {
      if gap > 0 and @has_room(piece, start) { gap <= @cuts.size and start >= @cuts[gap - 1].end() }
    }

    if @fit_in_gap(piece, gap) is not none { return gap }
  }

  none
}

pub fn Roll.cut_in_gap(edit self, piece: Piece, gap: Size) {
  require gap <= @cuts.size
  claim @paper == old @paper and is_permutation(@pieces(), old @pieces() + [piece])

  start = @fit_in_gap(piece, gap) else panic("the piece fits the gap that was found for it")
  @cuts.insert(gap, Cut { start, piece })
}

// Cuts the piece from the first waste that has it, which may be the offcut between two other cuts.
// Returns false if none does.
pub fn Roll.cut(edit self, piece: Piece) -> Bool {
  claim @paper == old @paper
  claim if result { is_permutation(@pieces(), old @pieces() + [piece]) }
  claim if not result { identical(self, old self) and @is_too_full(piece) }

  gap = @first_gap_for(piece) else return false
  @cut_in_gap(piece, gap)
  true
}

// Leaves out one cut. The others keep their order, and close up.
pub fn Roll.without(self, index: Size) -> Roll {
  require index < @cuts.size and @cuts.size > 1
  claim result.paper == @paper
  claim is_permutation(result.pieces() + [@cuts[index].piece], @pieces())

  var others = @pieces()
  _ = others.remove(index)
  var roll = Roll(@paper, others[0]) catch _ { panic("it fitted further along the same roll") }
  for next in 1..others.size {
    invariant is_permutation(roll.pieces(), others[..next])

    roll.cut_in_gap(others[next], roll.cuts.size)
  }

  roll
}

// The roll that's delivered may start at any `real_phase`. Every cut then moves the same distance
// toward the loose end, and is still on the roll's good paper and on the pattern.
pub proof fn works_wherever_the_roll_starts(roll: Roll, index: Size, real_phase: Int) {
  require roll.paper.roll_start is :anywhere and index < roll.cuts.size

  spec period = max(roll.paper.repeat, 1)
  spec cut = roll.cuts[index]
  spec real_start = cut.start - (real_phase - roll.phase).floor_mod(period)
  claim roll.paper.spoiled <= real_start and real_start + cut.piece.length <= roll.paper.length
  claim (cut.piece.phase - real_phase - real_start).floor_mod(period) == 0
}
