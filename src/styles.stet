// The styles that the parts of the screen share.
import extra/tui { Style }
import ./pay { Category }

pub const plain = Style {}
pub const heading = Style { bold: true }
pub const muted = Style { dim: true }
pub const remark = Style { color: :cyan }
pub const problem = Style { color: :red }

pub table of_category(category: Category) -> Style {
  :ordinary => Style { color: :green }
  :overtime => Style { color: :yellow }
  :premium  => Style { color: :magenta }
}
