// What the colors on the map mean. style.css has copies of those that the page uses too.
pub const possible = "#bdf1ff"
pub const corrected = "#6dffb0"
pub const at_cliff = "#e08cff"
pub const stuck = "#ff5f5f"
pub const target = "#ffd75e"
pub const real = "#ff9a3c"
pub const line = "#fff6e8"
pub const chosen = "#ffb454"
pub const ink = "#1a0d0a"

// The ground's colors, which the legend shows.
pub const rock = "#7e3c26"
pub const sand = "#c2854c"
pub const pit_rim = "#b9a2c4"
pub const cliff_top = "#a98672"
pub const cliff_side = "#6d4b3d"
