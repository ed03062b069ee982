// The plate's colors. They're attributes and not styles, so that a saved plate keeps them.
pub const ink = "#35220d"
pub const pale_ink = "#96621f"
pub const blue = "#1b4a7a"
pub const lapis = "#13254d"
pub const green = "#0c6b55"
pub const red = "#b3172b"
pub const violet = "#9229dd"
pub const gold = "#e9c877"
pub const ivory = "#f6e8c3"
