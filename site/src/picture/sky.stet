// The conditions at one moment, which every shader shares.

// `time` is in seconds, and `pixel_size` is in cells.
pub data Sky { time: F32, pixel_size: F32 }
