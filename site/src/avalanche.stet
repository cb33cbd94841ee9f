// What one throw did.
import ./toy { Kind }

pub data Avalanche {
  key throw_number: Int,
  // How many cells gave way. One that sheds several times counts once.
  cells: Int,
  spilled: Int = 0,
  uncovered: List<Kind> = [],
  buried: List<Kind> = [],
}

// Each magnitude starts at about three times the one before.
pub table Magnitude | least_cells: Int | phrase: Str {
  tiny              | 1                | "A tiny trickle"
  small             | 10               | "A small slip"
  medium            | 30               | "A medium slide"
  large             | 100              | "A large avalanche"
  enormous          | 300              | "An enormous avalanche"
}

// It's none if nothing gave way.
pub fn Avalanche.magnitude(self) -> Magnitude? {
  Magnitude.all.last_where(magnitude => magnitude.least_cells <= @cells)
}

pub fn smallest_first(avalanches: [Avalanche]) -> List<Avalanche> {
  claim is_permutation(result, avalanches)
  claim every i in 1..result.size { result[i - 1].cells <= result[i].cells }

  avalanches.sorted_by(avalanche => avalanche.cells)
}
