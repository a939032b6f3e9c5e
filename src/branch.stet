// A branch's life, and what that makes of its knot.
import ./rings { Rings, Year }
import ./script { Bearing }
import ./units { Mm }

pub type Diameter = Mm where 1 <= it <= 1000

// A grader overlooks a knot that's no thicker than this anywhere in a board, and calls it a pin.
pub type PinLimit = Diameter where it <= 20

// Degrees above square to the trunk.
pub type Rise = Int where 0 <= it <= 70

pub data Branch {
  height: Mm,  // Where it leaves the pith.
  facing: Bearing,
  rise: Rise,
  diameter: Diameter,  // At its thickest.
  born: Year,
  died: Year?,  // The last year that it was alive.
  shed: Year?,  // The last year that it or its stub stuck out, before the trunk healed over.
}

// A living branch's wood is joined to the trunk's. A dead one is only surrounded by it.
pub type Condition = sound | loose

// The condition of the knot where it passes through this year's ring.
pub fn Branch.condition_in(self, year: Year) -> Condition {
  claim (result == :loose) == (@died is some(last_alive) and last_alive < year)

  last_alive = @died else return :sound
  if year <= last_alive { :sound } else { :loose }
}

// Whether this year's ring grew around the branch or its stub, and so can hold its knot.
pub fn Branch.is_present_in(self, year: Year) -> Bool {
  @born <= year and not (@shed is some(last) and last < year)
}

// The last year whose ring holds its knot.
pub fn Branch.last_year(self, rings: Rings) -> Year { @shed else rings.years() }

// How far the knot spreads above and below its axis.
pub fn Branch.half_height(self) -> F64 {
  units.to_float(@diameter) / 2 / F64(@rise).to_radians().cos()
}
