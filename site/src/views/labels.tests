// The words by which several of the page's tests find a control.

// The example's four proposals. Each title is the label of its tick box.
pub const dig_mora = "Dig Mora Khal to 5.8 m"
pub const open_bazar = "Open Bazar Khal in weeks 23–25"
pub const dig_bhanga = "Dig Bhanga Khal to 5.5 m"
pub const open_dakkhin = "Open Dakkhin Khal in weeks 41–43"

// The button that opens a proposal's form.
pub fn pencil(title: Str) -> Text { "Change: {title}" }

pub const channel_level = "Passable when the river reaches (m)"
pub const dug_level = "After digging, passable at (m)"
pub const gate_switch = "It has a sluice gate"
