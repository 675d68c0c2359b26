@import "stet/look";

@palette { color: #ffb454; gray: warm }

#map { width: 960px; aspect-ratio: 8 / 5 }
#map { touch-action: none }
