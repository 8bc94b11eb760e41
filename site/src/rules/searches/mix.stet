// Gets a room's pieces from as few rolls as it can, supposing that a fraction of a roll could be
// bought for that fraction of its pieces. This is the simplex method, with a row for each shape of
// piece.
import ./layouts { Layout, tolerance }

// So many rolls are cut like this.
pub data Share { layout: Layout, rolls: F64 }

// A layout's worth is the sum of several, each of which may be out by the tolerance. One that
// seemed to save less than this might save nothing, and could be brought in again and again.
const min_saving = 10.0 * tolerance

// There are as many shares as shapes. If one more piece of a shape were wanted, a share would take
// `inverse[share][shape]` more rolls, and the whole mix `worths[shape]` more.
pub type Mix {
  pub readonly shares: List<Share>,
  pub readonly worths: List<F64>,
  inverse: List<List<F64>>,
}

// Begins with a roll for every piece. Each count is nudged by a different amount, since the method
// can go round in circles if shares tie.
pub fn Mix.new(counts: [Int]) -> Mix {
  size = counts.size
  Mix {
    shares: List.filled_by(size, shape => {
      Share { layout: [shape], rolls: F64(counts[shape]) + 1e-7 * F64(shape + 2).sqrt() }
    }),
    worths: List.filled(size, 1.0),
    inverse: List.filled_by(size, share => {
      List.filled_by(size, shape => if share == shape { 1.0 } else { 0.0 })
    }),
  }
}

pub fn Mix.rolls(self) -> F64 { @shares.sum(share => share.rolls) }

// Brings in the layout that gives most for its roll, in place of the first share that this uses up.
// Returns false if none of them would save anything.
pub fn Mix.improve(edit self, layouts: [Layout]) -> Bool {
  layout = layouts.max_by(it => it.sum(shape => @worths[shape])) else return false
  saving = layout.sum(shape => @worths[shape]) - 1.0
  if saving < min_saving { return false }

  // A roll that's cut this way takes the place of so much of each share.
  replaced = @inverse.map(row => layout.sum(shape => row[shape]))
  var leaving: Size? = none, rolls = 0.0
  for index, share in @shares {
    if replaced[index] > tolerance and (leaving is none or share.rolls / replaced[index] < rolls) {
      (leaving, rolls) = (some(index), share.rolls / replaced[index])
    }
  }

  gone = leaving else panic("the layout is worth over a roll, so it replaces something")
  pivot = @inverse[gone].map(change => change / replaced[gone])
  for index, amount in replaced {
    if amount == 0.0 { continue }
    @shares[index].rolls = max(@shares[index].rolls - amount * rolls, 0.0)
    edit row = @inverse[index]
    for shape, change in pivot { row[shape] -= amount * change }
  }

  for shape, change in pivot { @worths[shape] -= saving * change }

  @shares[gone] = Share { layout, rolls }
  @inverse[gone] = pivot
  true
}
