// The tree's record of its years: where each year's ring begins and ends at the base of the log.
// A "depth" is a distance from the pith on that record.
import ./units { Mm }

// The first year of the tree's life is year 1.
pub type Year = Int where it >= 1

pub type RingWidth = Mm where 0.05 <= it <= 50

// Year n's ring runs from edges[n - 1] up to edges[n].
pub type Rings { pub readonly edges: List<Mm> }
  claim @edges.size >= 1 and @edges[0] == 0
  // No ring is empty, and no two overlap.
  claim every i in 0..@edges.size {
    every j in i + 1..@edges.size { @edges[i] < @edges[j] }
  }

pub fn Rings.new() -> Rings {
  claim result.years() == 0

  Rings { edges: [0] }
}

pub fn Rings.years(self) -> Int { @edges.size - 1 }

pub fn Rings.radius(self) -> Mm { @edges[@edges.size - 1] }

pub fn Rings.thinnest(self) -> Mm {
  List.filled_by(@years(), index => @edges[index + 1] - @edges[index]).min()
    else panic("a tree has at least one year")
}

pub fn Rings.grow_year(edit self, width: RingWidth) {
  // A year adds one ring of its own width, outside the others, and leaves them as they were.
  claim @edges == old @edges + [old @radius() + width]

  @edges.push(@radius() + width)
}

// Returns the year whose ring holds this depth, or none outside the wood.
pub fn Rings.year_at(self, depth: Mm) -> Year? {
  claim (result is not none) == (0 <= depth < @radius())
  claim if result is some(year) {
    year <= @years() and @edges[year - 1] <= depth < @edges[year]
  }

  if depth < 0 or depth >= @radius() { return none }
  @edges.partition_point(edge => edge <= depth)
}

// Going out from the pith, every year turns up, and none comes back once it has been passed.
pub proof fn one_ring_for_each_year(rings: Rings, year: Year, inner: Mm, outer: Mm) {
  claim if year <= rings.years() { rings.year_at(rings.edges[year - 1]) == year }
  claim if inner <= outer and rings.year_at(inner) is some(early) {
    if rings.year_at(outer) is some(late) { early <= late }
  }
}

// A place in the record: a year, and how far through its growing season, from 0 up to 1.
pub data Season { year: Year, progress: F64 }

// Like `year_at`, for a depth that was worked out from the shape of the wood.
pub fn Rings.season_at(self, depth: F64) -> Season? {
  claim if (depth * 100).floor().to_int() is some(hundredths) {
    result?.year == @year_at(Mm.units(hundredths))
  }

  units_deep = (depth * 100).floor().to_int() else panic("a depth is a finite number")
  year = try @year_at(Mm.units(units_deep))
  start = @depth_after(year - 1)
  Season { year, progress: (depth - start) / (@depth_after(year) - start) }
}

// The depth at which a year's growth stopped. After year 0, that's the pith.
pub fn Rings.depth_after(self, year: Int) -> F64 {
  require 0 <= year < @edges.size

  units.to_float(@edges[year])
}

// A part of the record, from one depth up to another.
pub data Depths { from: F64, to: F64 }

pub fn Rings.depths_of(self, first: Year, last: Year) -> Depths {
  Depths { from: @depth_after(first - 1), to: @depth_after(last) }
}
