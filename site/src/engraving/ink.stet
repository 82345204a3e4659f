// The plate is printed in one dark ink, and tinted by hand with a few washes.

// A pen prints its inks in this order, so each covers the ones above it. Widths are in centimeters.
pub table Ink | fill: Literal | stroke: Literal | width: Int {
  paper       | "#f6eedb"     | "none"          | 0
  sky         | "#7f9aa3"     | "none"          | 0
  sun         | "#f8e2a8"     | "#b99b62"       | 9
  ray         | "none"        | "#cfae6c"       | 7
  far_wash    | "#ece8da"     | "#8b9596"       | 10
  far_shade   | "#a2acab"     | "none"          | 0
  earth       | "#cbc6a0"     | "#2e261e"       | 24
  earth_shade | "#45432f"     | "none"          | 0
  heap        | "#cbc6a0"     | "#2e261e"       | 24
  heap_shade  | "#45432f"     | "none"          | 0
  rock        | "#c9c2ac"     | "#2e261e"       | 24
  rock_shade  | "#57503f"     | "none"          | 0
  flared_bore | "#5f5647"     | "#2e261e"       | 24
  water       | "#c3d8d5"     | "#2e261e"       | 14
  ripple      | "none"        | "#3f6672"       | 11
  fir         | "#66744c"     | "#262a1c"       | 10
  fir_shade   | "#2b3322"     | "none"          | 0
  bank        | "#d8bf93"     | "#2e261e"       | 14
  bore        | "#5f5647"     | "#2e261e"       | 14
  flank       | "#7d6c55"     | "#2e261e"       | 12
  flank_joint | "none"        | "#2e261e"       | 15
  pale_stone  | "#f0e0be"     | "#54442f"       | 7
  stone       | "#e4cda4"     | "#54442f"       | 7
  dark_stone  | "#d2b488"     | "#54442f"       | 7
  hatch       | "none"        | "#3d3226"       | 6
  shadow      | "#2e261e80"   | "none"          | 0
  ring_stone  | "#f8efd9"     | "#2e261e"       | 10
  keystone    | "#d9a679"     | "#2e261e"       | 13
  pilaster    | "#eedcb8"     | "#2e261e"       | 10
  dressed     | "#f5e9cd"     | "#2e261e"       | 10
  crimson     | "#a8382c"     | "#2e261e"       | 10
  cream       | "#f8efd9"     | "#2e261e"       | 10
  lamp        | "#ffd877"     | "#2e261e"       | 8
  strut       | "none"        | "#3a2b27"       | 20
  chord       | "none"        | "#5a2f27"       | 60
  girder      | "#743a2e"     | "#2e261e"       | 12
  tube        | "#743a2e"     | "#2e261e"       | 12
  rivet       | "#e0bb97"     | "none"          | 0
  soot        | "#2e261e"     | "none"          | 0
  tether      | "none"        | "#2e261e"       | 24
  fine_line   | "none"        | "#2e261e"       | 9
  outline     | "none"        | "#2e261e"       | 17
  cloud       | "#fbf6e9"     | "none"          | 0
  cloud_edge  | "none"        | "#746c60"       | 11
  cloud_shade | "none"        | "#948f86"       | 7
}
