// The sides and colors of pictures.

// A width or a height in pixels, of a plan or of a printed sheet.
pub const max_side = 65_535
pub type Side = Int where 1 <= it <= max_side

// A color, as 0xRRGGBB.
pub type Rgb = u32

pub fn rgb(red: u8, green: u8, blue: u8) -> Rgb { (u32(red) << 16) | (u32(green) << 8) | u32(blue) }
