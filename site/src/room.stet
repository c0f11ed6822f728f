// The measurements of the kitchen wall, in units of about a millimeter. y runs down.

pub const width = 1600
pub const height = 1060
pub const grains_per_unit = 16

// Marbles stay between the lift's shaft on the left and a cupboard on the right.
pub const left_edge = 120
pub const right_edge = 1580

// A marble that falls below the tray's rim has spilled.
pub const tray_rim = 890

pub const shaft_middle = 64

// The lift's mouth is in the side of its shaft, just above the tray.
pub const mouth_top = 770
pub const mouth_edge = 140

// A chute leads down to the mouth. A run is complete if it ends over this.
pub const chute_start = 380
pub const chute_top = 856
pub const chute_bottom = 884

// The tray's floor slopes down toward the lift.
pub const tray_shallow_floor = 985
pub const tray_deep_floor = 1052

// The lift ends in an upturned bottle, whose spout pours the marbles onto the run.
pub const spout_x = 265
pub const spout_y = 196
pub const bottle_top = 60
