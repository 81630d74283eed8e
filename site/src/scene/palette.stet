// The colors that several things share.
import shading { srgb }

pub const timber = srgb(0x7a5234)
pub const thatch = srgb(0xd9ac5c)
pub const stone = srgb(0xd8d0c0)
pub const iron = srgb(0x24384f)
pub const sweet = srgb(0x5fe3f0)
pub const salty = srgb(0xff7fa8)
pub const warning = srgb(0xe8352e)
pub const foliage = srgb(0x3f9e45)
