// What has to fit between the lowest island and the land, in hundredths of a square. The islands
// are drawn by these sizes and the camera hangs them by the total, so a longer rock lifts them.
// That takes room from the sky, and islands.tests checks that five of them still fit there.

// How far the tip of a rock can hang below its island.
pub const longest_rock = 62.0

// How far an island bobs, each way.
pub const bob_height = 3.0

// How far a token in the top row may reach above the land. tokens.tests checks that none goes
// farther.
pub const token_overhang = 5.0

// The room that an island needs below its south edge.
pub const underside = longest_rock + bob_height + token_overhang
