// Finds the paper that's too narrow to hang well.
import ./estimate { Estimate }
import ./parts { Part }
import ./strips { Strip }
import ./units { mm }

// Anything narrower than this is a sliver.
pub const good_width = 100 * mm

// A strip that turns no corner has just one part.
pub data Sliver { strip: Strip, part: Part }

spec fn is_sliver(plan: Estimate, strip: Strip, part: Part) -> Bool {
  part.right - part.left < 100 * mm and any piece in plan.pieces { piece.strip == strip }
}

// From left to right. A strip that an opening leaves no paper in has none.
pub fn of(plan: Estimate) -> List<Sliver> {
  claim result.size
    == plan.strips.sum(strip => plan.parts(strip).count(part => is_sliver(plan, strip, part)))
  claim every sliver in result {
    plan.strips.has(sliver.strip)
      and plan.parts(sliver.strip).has(sliver.part)
      and is_sliver(plan, sliver.strip, sliver.part)
  }

  var slivers = List<Sliver>()
  for strip in plan.strips {
    for part in plan.parts(strip) {
      if part.width() < good_width and plan.pieces.any(piece => piece.strip == strip) {
        slivers.push(Sliver { strip, part })
      }
    }
  }

  slivers
}
