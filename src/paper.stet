// The sheets that a workbook can be printed on, in landscape.
//
// Lengths on paper are in micrometres, which keeps them whole: Letter is 1,079.5 pixels high.

pub table Paper | width: Int | height: Int {
  a4            | 297_000    | 210_000
  letter        | 279_400    | 215_900
}

pub const millimetre = 1000
pub const pixel = millimetre / 5
pub const margin = 10 * millimetre

// The space inside the margins.
pub fn Paper.inner_width(self) -> Int { @width - 2 * margin }

pub fn Paper.inner_height(self) -> Int { @height - 2 * margin }
