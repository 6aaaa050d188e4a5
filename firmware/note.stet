import ./relay { Bulletin }
import ./route { Luggage }

// What one cube's guide tells another's. A cube doesn't know its children, so it sends a bulletin
// `down` to every neighbor but its parent. It says that it's `shut` to a traveler who would wait
// for it in vain.
pub type Note = up(Bulletin) | down(Bulletin) | luggage(Luggage) | shut
