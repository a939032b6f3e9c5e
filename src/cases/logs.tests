// The tests in this folder run the whole command, with a file for each subject. These are the trees
// and cuts that they have in common.

// Thirty years, which make a log 300 mm across.
pub const even_rings = "rings {"5 ".repeat(30)}"

// Two straight logs with no taper and no branches.
pub const meter_log = "length 1000\ntaper 0\n{even_rings}"
pub const longer_log = "length 1200\ntaper 0\n{even_rings}"

pub const narrow_cant = "cut left at 20\ncut right at 20"
