// The colors that more than one part of the scene has.
pub const wood = "#3d281a"
pub const wood_edge = "#573a25"
pub const cord = "#d9694a"
pub const cord_edge = "#4a1710"
