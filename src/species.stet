// What sets one kind of wood apart from another.

// A ring stays pale for `sapwood_years`, and then turns to heartwood. `latewood` tints the dark
// band that ends each year, and `rays` is how much the rays show, from 0 to 1. Colors are 0xrrggbb.
pub table Species | is_conifer: Bool | sapwood_years: Int | sapwood: u32 | heartwood: u32
    | latewood: u32 | knot: u32 | rays: F64 {
  pine   | true  | 18 | 0xf4dfb0 | 0xe9bd85 | 0xcf9d6c | 0xa4582a | 0
  larch  | true  | 7  | 0xefd6a4 | 0xdfa067 | 0xbd8560 | 0x83401f | 0
  oak    | false | 10 | 0xe6d3ab | 0xc9a26a | 0xbfa58a | 0x77502b | 1
  cherry | false | 8  | 0xf0d6ac | 0xcb8655 | 0xcfaa92 | 0x7c3c20 | 0.35
  walnut | false | 9  | 0xdfc9a2 | 0x87603f | 0xb5a091 | 0x4a2d1b | 0.15
}
