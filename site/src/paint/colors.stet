// What the colors on the map mean. style.css gives them the same meanings.
pub const possible = "#bdf1ff"
pub const corrected = "#6dffb0"
pub const at_cliff = "#e08cff"
pub const stuck = "#ff5f5f"
pub const target = "#ffd75e"
pub const real = "#ff9a3c"
pub const line = "#fff6e8"
pub const chosen = "#ffb454"
pub const ink = "#1a0d0a"
