// What a school compass can draw, as radii on paper. A lesson is made smaller to suit the widest
// opening, and its paper is refused if it would need less than the narrowest.

pub const widest_opening_mm = 100

pub const narrowest_opening_mm = 5
