// When the slate that hangs over the chimney may be set to drop.
import ./night

// The settings are this many minutes apart.
pub const notch = 15

// The damper drops this many minutes after the fire is lit.
pub type Setting = Int where notch <= it <= night.length and it % notch == 0

// "Never" is the latest setting, at which the night is over first.
pub const left_open: Setting = night.length

// From the earliest to the latest.
pub const settings: List<Setting> = List.filled_by(night.length / notch, i => notch * (i + 1))
