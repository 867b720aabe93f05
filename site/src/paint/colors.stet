// The colors that mean something, which the drawings share with their legends.

pub const office: Literal = "#f7b733"
pub const backer: Literal = "#58c4e6"
pub const unpaid: Literal = "#f2555f"

pub const rival_roof: Literal = "#55627f"
pub const uninsured_roof: Literal = "#b5654a"
pub const bargain: Literal = "#d6ff7a"

pub table of_category(category: Int) -> Literal {
  0      => "#7fb8d4"
  1 or 2 => "#f4ecc2"
  3      => "#ffb057"
  else   => "#ff6b7a"
}
