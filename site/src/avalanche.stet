// What one throw did.
import ./toy { Kind }

pub data Avalanche {
  key throw_number: Int,
  // How many cells gave way. One that sheds several times counts once.
  cells: Int,
  spilled: Int = 0,
  uncovered: List<Kind> = [],
  buried: List<Kind> = [],
}
