// The exact numbers that several modules share.

pub type Hundredths = Decimal(2)  // Of a gram or a millimeter.

// Converts a figure that has already been rounded, up or down as its caller needs.
pub fn whole(rounded: F64) -> Int {
  rounded.to_int() else panic("the ranges of the inputs keep every figure within an Int")
}
