import ../estimate { Estimate }
import ../samples { piece_of, spoiled_project, usual_project }
import ../units { mm }
import ./exact_search

// The rolls that the pieces take if they're cut in just this order, with no going back.
fn rolls_in_turn(order: [Piece], paper: Paper) -> Int {
  var rolls = 0, used = paper.length, phase = 0
  for piece in order {
    used += (piece.phase - phase - used).floor_mod(paper.period()) + piece.length
    if used <= paper.length { continue }
    rolls += 1
    phase = if paper.roll_start is :anywhere { piece.phase - paper.earliest_cut() } else { 0 }
    used = paper.earliest_cut()
    used += (piece.phase - phase - used).floor_mod(paper.period()) + piece.length
  }

  rolls
}

test "where the exact search can tell, this finds as few rolls, and never claims fewer" {
  set_time_limit(120s)
  seed = each(0..60)
  plan = Estimate(each(usual_project(seed), spoiled_project(seed)))
  (room_pieces, least) = (plan.pieces, plan.rolls.size)
  if not exact_search.can_search(room_pieces, plan.paper) { return }
  order = propose(room_pieces, plan.paper, room_pieces.size)
  expect order.map(it => rolls_in_turn(it, plan.paper)) == least
  expect propose(room_pieces, plan.paper, least - 1) is none
}

test "a room with over a thousand pieces isn't searched" {
  (count, plain) = (each(1000, 1001), Paper { width: 500 * mm, length: 10_000 * mm })
  order = propose(List.filled(count, piece_of(2500 * mm)), plain, count)
  expect (order is none) == (count > 1000)
}
