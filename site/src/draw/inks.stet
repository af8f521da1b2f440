// The colors that everything is printed in.
import shading { Rgb, srgb }
import ../rules/treaties { Office, office_count }

pub const paper = srgb(0xf6edd6)
pub const stamp_paper = srgb(0xfffcf2)
pub const sepia = srgb(0x3a2a20)
pub const sea = srgb(0xb4d2cc)
pub const deep_sea = srgb(0x3f7482)
pub const gold = srgb(0xf4c445)
pub const bronze = srgb(0x5e3510)
pub const navy = srgb(0x1b3572)
pub const green = srgb(0x0c7a3e)
pub const claret = srgb(0x5c1826)
pub const violet = srgb(0x5a22c8)
pub const rose = srgb(0xf08c9c)
pub const red = srgb(0xc4202a)

const country_inks: [Rgb; office_count] = [
  srgb(0xc22f3c), srgb(0x2450a8), srgb(0x1f8048), srgb(0xe27310), srgb(0x74389c),
  srgb(0x0b8290), srgb(0xc43d82), srgb(0x74861a), srgb(0x96502a), srgb(0xcc9a06),
  srgb(0x2c7fc8), srgb(0xdc4a22), srgb(0x9c2c86), srgb(0x10745e), srgb(0xb87812),
  srgb(0x92203c), srgb(0x4c9428), srgb(0x4a3ea4), srgb(0xd8566a), srgb(0x24587e),
]

// A country prints its stamps in this, and is tinted with it on the map.
pub fn of(country: Office) -> Rgb { country_inks[country] }
