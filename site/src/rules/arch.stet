// The shape of a stone arch, and the tiers that brace a tall one. Lengths are in centimeters.
import ./grid { meter }

// The widest bay that stone can cross, in meters from the middle of one pier to the next.
pub const widest_arch = 25

// How far an arch's crown is under the rails, which leaves room for its ring and the deck.
pub const cover = 190

const storey = 20 * meter
const lowest_storey = 15 * meter
const stone_width = 85

pub type Width = Int where 1 <= it <= widest_arch

// Half of an ellipse, whose top is at `crown`. Its ring has a keystone, and equal sides.
pub type Arch {
  pub readonly crown: Int,
  pub readonly opening: Int,
  pub readonly rise: Int,
  pub readonly stones: Int,
}
  claim @stones >= 3 and @stones % 2 == 1

// Half the thickness of a pier, which spreads as it goes down.
pub fn pier_reach(depth: Int) -> Int { 130 + max(0, depth) / 200 }

// The clear width under an arch that's `depth` below the rails.
pub fn clear_width(width: Width, depth: Int) -> Int {
  max(width * meter - 2 * pier_reach(depth), width * meter / 2)
}

// A semicircle, or a flatter arch if that's needed to stay above `floor`.
pub fn Arch.new(opening: Int, crown: Int, floor: Int) -> Arch {
  rise = min(opening / 2, crown - floor)
  quarter_arc = (opening / 2 + rise) * 785 / 1000
  Arch { crown, opening, rise, stones: 2 * max(1, quarter_arc / stone_width) + 1 }
}

// The height of its lowest stones.
pub fn Arch.springing(self) -> Int { @crown - @rise }

// The arches that go under one whose crown is at `top`, from the highest down to `floor`. They're a
// whole number of storeys from `datum`, so that tiers line up along a bridge even where it slopes.
pub fn lower_tiers(width: Width, top: Int, floor: Int, datum: Int) -> List<Arch> {
  claim every arch in result { floor <= arch.springing() and arch.crown <= top - 15 * meter }

  // There's a second tier by 47 m, and another for each 20 m after that.
  claim top - floor < 47 * meter + result.size * 20 * meter

  highest = top - lowest_storey
  var tiers = List<Arch>(), crown = highest - (highest - datum).floor_mod(storey)
  loop {
    clear = clear_width(width, top + cover - crown)
    if crown - clear / 2 < floor { return tiers }
    tiers.push(Arch(clear, crown, floor))
    crown -= storey
  }
}
