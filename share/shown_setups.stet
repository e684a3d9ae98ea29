// A move's setups as the page gets them, for one member at her park.
import ./equipment { Equipment }

// The main setup has no note, and `Notes` says which of the others' are sent.
pub data ShownSetup { needs: List<Equipment>, note: Text? }

// Notes are long, so a list of moves only has the ones that Today shows.
pub type Notes = hers_if_it_fits | all

pub data ShownSetups {
  all: List<ShownSetup>,  // The main one comes first.
  her_position: Size,
  missing: List<Equipment>,  // This is what her setup needs and her park lacks.
} where her_position < all.size

// The first that fits her park, or else the first that lacks the fewest items.
pub fn ShownSetups.hers(self) -> read ShownSetup { @all[@her_position] }

// Whether her park has all of her setup.
pub fn ShownSetups.fits(self) -> Bool { @missing.is_empty() }
