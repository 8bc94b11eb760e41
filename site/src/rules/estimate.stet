// Puts the steps together: the room's strips, their pieces, and the rolls that those are cut from.
import ./centering { Center }
import ./cutting
import ./offcuts
import ./paper { Hanging, Paper, Trim }
import ./parts { Part }
import ./pieces { Piece, are_in_hanging_order, for_strip, is_measured, is_papered, is_unbroken }
import ./planner
import ./project { Project }
import ./roll { Cut, Roll, TooShort, is_true_refusal }
import ./room { Room, Walls, unfold }
import ./spare { holds_longest_strip }
import ./stretches { Stretch, unroll }
import ./strips { Narrowing, Strip, is_as_chosen, lay_out, line_walls }

// The page draws only from an Estimate, so these claims and Roll's hold of every plan that it has.
// Strips are measured along the `run`, and their parts in the `room`.
pub type Estimate {
  pub readonly walls: Walls,
  pub readonly room: Room,
  pub readonly run: Room,
  pub readonly paper: Paper,
  pub readonly hanging: Hanging,
  pub readonly center: Center?,
  pub readonly narrowing: Narrowing,
  pub readonly strips: List<Strip>,
  pub readonly pieces: List<Piece>,
  pub readonly rolls: List<Roll>,
}
  claim @room == unfold(@walls) and @run == unfold(@walls, lap: @hanging.lap())
  claim if @center is some(center) { center.is_in(@walls) }
  claim line_walls(@strips, @run, @paper.width, @run.width())
  claim centering.is_narrowing_for(@narrowing, @center, @room, @paper.width, @hanging)
  claim every strip in @strips {
    is_as_chosen(strip, @run, @paper.width, @hanging.corners, @narrowing)
  }
  claim every strip in @strips { is_papered(@run, strip, @hanging.trim, @pieces) }
  claim every piece in @pieces { @strips.has(piece.strip) }
  claim every piece in @pieces { is_unbroken(piece.span, @run, piece.strip, @hanging.trim) }
  claim every piece in @pieces { is_measured(piece, @run.height(), @paper, @hanging.trim) }
  claim are_in_hanging_order(@pieces)
  claim cutting.is_cutting_plan(@rolls, @pieces, @paper)
  claim cutting.fills_rolls_in_turn(@rolls, @pieces)
  claim offcuts.are_used(@rolls, @pieces)

pub fn Estimate.new(project: Project) -> Estimate {
  claim if succeeds {
    result.walls == project.walls
      and result.paper == project.paper
      and result.hanging == project.hanging
      and result.center == project.center()
  }

  // A roll whose good paper holds the tallest wall's strip and one repeat is never refused.
  spec good_length = project.paper.length - project.paper.spoiled
  spec tallest = good_length - project.paper.repeat - 2 * project.hanging.trim
  claim if (every wall in project.walls { wall.height <= tallest }) { succeeds }

  // A refusal names a piece that the room needs, and that even a new roll can't give.
  claim if fails TooShort(refusal) {
    is_true_refusal(refusal, project.paper) and is_needed(refusal.piece, project)
  }

  Project { walls, paper, hanging, .. } = project
  (room, run, center) = (unfold(walls), unfold(walls, lap: hanging.lap()), project.center())
  narrowing = centering.narrowing(center, room, paper.width, hanging)
  strips = lay_out(run, paper.width, hanging.corners, narrowing)
  pieces = for_strips(run, strips, paper, hanging.trim)
  rolls = planner.plan(pieces, paper)
  Estimate { walls, room, run, paper, hanging, center, narrowing, strips, pieces, rolls }
}

spec fn is_needed(piece: Piece, project: Project) -> Bool {
  (paper, hanging) = (project.paper, project.hanging)
  run = unfold(project.walls, lap: hanging.lap())
  narrowing = centering.narrowing(project.center(), unfold(project.walls), paper.width, hanging)
  lay_out(run, paper.width, hanging.corners, narrowing).has(piece.strip)
    and is_unbroken(piece.span, run, piece.strip, hanging.trim)
    and is_measured(piece, run.height(), paper, hanging.trim)
}

fn for_strips(run: Room, strips: [Strip], paper: Paper, trim: Trim) -> List<Piece> {
  proved require every i, strip in strips { strip.number == i + 1 }
  claim are_in_hanging_order(result)
  claim every strip in strips { is_papered(run, strip, trim, result) }
  claim every piece in result { is_unbroken(piece.span, run, piece.strip, trim) }
  claim every piece in result { is_measured(piece, run.height(), paper, trim) }
  claim every piece in result {
    strips.has(piece.strip) and piece.length <= piece.strip.height + 2 * trim
  }

  var pieces = List<Piece>()
  for done, strip in strips {
    invariant every piece in pieces { piece.strip.number <= done }

    pieces.append(for_strip(run, strip, paper, trim))
  }

  pieces
}

pub fn Estimate.whole_strip_count(self) -> Int { @pieces.count(piece => not piece.is_short()) }
pub fn Estimate.short_piece_count(self) -> Int { @pieces.count(piece => piece.is_short()) }

pub fn Estimate.has_laps(self) -> Bool { @hanging.lap() > 0 and @walls.size > 1 }

pub fn Estimate.parts(self, strip: Strip) -> List<Part> { parts.of(strip, @room, @hanging.lap()) }

// The parts that are hung separately. With no overlap, a strip is folded round its corners whole.
pub fn Estimate.slit_parts(self, strip: Strip) -> List<Part> {
  all = @parts(strip)
  if @has_laps() { all } else { [Part { ..all[0], right: strip.right }] }
}

pub fn Estimate.stretches(self, roll: Roll) -> List<Stretch> {
  claim every stretch in result {
    if stretch.content is :waste(:spare) | :waste(:short_end) {
      (stretch.content is :waste(:spare))
        == holds_longest_strip(roll, stretch.start, stretch.start + stretch.length, @pieces)
    }
  }

  unroll(roll, @pieces)
}

pub fn Estimate.is_from_offcut(self, roll: Roll, cut: Cut) -> Bool {
  offcuts.is_from_offcut(roll, cut, @pieces)
}

// A piece, and where it comes from. Rolls are numbered from 1.
pub data Source { roll_number: Int, cut: Cut, is_offcut: Bool }

// Every piece, in the order that they're hung.
pub fn Estimate.sources(self) -> List<Source> {
  claim is_permutation(result.map(source => source.cut.piece), @pieces)
  claim every source in result {
    1 <= source.roll_number <= @rolls.size and @rolls[source.roll_number - 1].cuts.has(source.cut)
  }

  var sources = List<Source>()
  for index, roll in @rolls {
    invariant sources.map(source => source.cut.piece) == cutting.all_cut(@rolls[..index])

    sources.append(roll.cuts.map(cut => {
      Source { roll_number: index + 1, cut, is_offcut: @is_from_offcut(roll, cut) }
    }))
  }

  proof cutting.cuts_are_the_pieces(@rolls, @pieces, @paper)
  sources.sort_by(source => (source.cut.piece.strip.number, source.cut.piece.tier))
  sources
}
