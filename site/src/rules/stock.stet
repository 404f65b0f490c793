// The village's grass, from which every length of cord is twisted.

// One bundle makes two metres of cord.
pub const bundle_mm = 2000

pub data TooLittleGrass {}

// Grass that's left in an opened bundle goes into the next length, so none is wasted.
pub type Stock {
  pub readonly bundles: Size,
  pub readonly opened: Int = 0,
  pub readonly loose_mm: Int = 0,
  pub readonly twisted_mm: List<Int> = [],
}
  // All the grass from the opened bundles is either in a length of cord or still loose.
  claim @opened * bundle_mm == @twisted_mm.sum() + @loose_mm
  // No bundle is opened before it's needed, and none that the village doesn't have.
  claim 0 <= @loose_mm < bundle_mm and 0 <= @opened <= @bundles

pub fn Stock.new(bundles: Size) -> Stock { Stock { bundles } }

pub fn bundles_for(length_mm: Int) -> Int {
  claim (result - 1) * bundle_mm < length_mm <= result * bundle_mm

  length_mm.ceil_div(bundle_mm)
}

pub fn Stock.twist(edit self, length_mm: Size) {
  claim fails == (old @twisted_mm.sum() + length_mm > @bundles * bundle_mm)
  claim if fails { identical(self, old self) }
  claim if succeeds { @twisted_mm == old @twisted_mm + [length_mm] }
  claim @bundles == old @bundles

  to_open = bundles_for(length_mm - @loose_mm)
  if @opened + to_open > @bundles { fail TooLittleGrass {} }
  @opened += to_open
  @loose_mm += to_open * bundle_mm - length_mm
  @twisted_mm.push(length_mm)
}

// The stock after all these lengths have been twisted from it.
pub fn charge(bundles: Size, lengths_mm: [Size]) -> Stock {
  claim fails == (lengths_mm.sum() > bundles * bundle_mm)
  claim if succeeds {
    result.twisted_mm == lengths_mm and result.bundles == bundles
  }

  var stock = Stock(bundles)
  for length_mm in lengths_mm { stock.twist(length_mm) }

  stock
}
