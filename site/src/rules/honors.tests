import ./samples { random_design }

// The generated wins have no handmade land, since its fields are too hard to guess.
test "a handmade land's win has a key that tells it from every other" (seed: u16, crowns: Crowns) {
  win = Win { place: :handmade(random_design(seed)), crowns }
  expect json.try_decode<Win>(win.key()) == win
}
