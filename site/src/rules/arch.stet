// The shape of a stone arch, and the tiers that brace a tall one. Lengths are in centimeters.
import ./grid { meter, sky_height }

// The widest bay that stone can cross, in meters from the middle of one pier to the next.
pub const widest_arch = 25

// How far an arch's crown is under the rails, which leaves room for its ring and the deck.
pub const cover = 190

const storey = 20 * meter
const lowest_storey = 15 * meter
const stone_width = 85

pub type Width = Int where 1 <= it <= widest_arch

// Half of an ellipse, whose top is at `crown`. Its ring has a keystone, and equal sides.
pub type Arch {
  pub readonly crown: Int,
  pub readonly opening: Int,
  pub readonly rise: Int,
  pub readonly stones: Int,
}
  claim @stones >= 3 and @stones % 2 == 1
  // It rises by at least a quarter of its opening, and at most a half.
  claim @rise > 0 and 2 * @rise <= @opening <= 4 * @rise

// Each pier takes 1.3 m of a bay at the top, but they leave at least half of it open.
pub spec fn widest_opening(width: Int) -> Int { max(100 * width - 260, 50 * width) }

// Lower down, a pier takes up to 2 m.
pub spec fn Arch.fits(self, width: Int) -> Bool {
  max(100 * width - 400, 50 * width) <= @opening <= widest_opening(width)
}

// The first tier is 15 to 35 m under the top arch, and the rest are 20 m apart. No arch rises more
// than 11.2 m, so none runs into the one below.
pub spec fn are_stacked(tiers: [Arch], top: Int) -> Bool {
  every i in 1..tiers.size { tiers[i - 1].crown - tiers[i].crown == 20 * meter }
    and if tiers.first() is some(first) { 15 * meter <= top - first.crown < 35 * meter }
}

// Half the thickness of a pier, which spreads as it goes down.
pub fn pier_reach(depth: Int) -> Int { 130 + max(0, depth) / 200 }

// The clear width under an arch that's `depth` below the rails.
pub fn clear_width(width: Width, depth: Int) -> Int {
  max(width * meter - 2 * pier_reach(depth), width * meter / 2)
}

// A semicircle, or a flatter arch if that's needed to stay above `floor`.
pub fn Arch.new(opening: Int, crown: Int, floor: Int) -> Arch {
  proved require 2 <= opening <= 4 * (crown - floor)

  rise = min(opening / 2, crown - floor)
  quarter_arc = (opening / 2 + rise) * 785 / 1000
  Arch { crown, opening, rise, stones: 2 * max(1, quarter_arc / stone_width) + 1 }
}

// The height of its lowest stones.
pub fn Arch.springing(self) -> Int {
  claim result + @rise == @crown

  @crown - @rise
}

// The arches that go under one whose crown is at `top`, from the highest down to `floor`. They're a
// whole number of storeys from `datum`, so that tiers line up along a bridge even where it slopes.
pub fn lower_tiers(width: Width, top: Int, floor: Int, datum: Int) -> List<Arch> {
  proved require 0 <= floor and 0 <= top <= sky_height and -cover <= datum <= sky_height
  claim never panics
  claim every arch in result {
    floor <= arch.crown - arch.rise and arch.crown <= top - 15 * meter
  }

  claim are_stacked(result, top) and every arch in result { arch.fits(width) }

  // There's a second tier by 47 m, and another for each 20 m after that.
  claim top - floor < 47 * meter + result.size * 20 * meter

  highest = top - lowest_storey
  var tiers = List<Arch>(), crown = highest - (highest - datum).floor_mod(storey)
  loop {
    clear = clear_width(width, top + cover - crown)
    if crown - clear / 2 < floor { return tiers }
    tiers.push(Arch(clear, crown, floor))
    crown -= storey
  }
}
