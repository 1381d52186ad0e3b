// The page draws the same random numbers in every test, and so plays the night with this seed. The
// tests of the rules use it too, since a newcomer insists at its thirteenth announcement: there the
// friend from room 10 goes to 26, and rooms 24 and 25 are vacant.
pub const page_seed = 330_359_800
