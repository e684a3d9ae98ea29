// What's saved about a park.
import ../share/equipment { Equipment }
import ./names { Name }

// Anyone who joins may add parks, and every member's first screen loads them all.
pub const max_parks = 500

// How many changes to parks someone below a coach may make in a UTC day.
pub const max_daily_changes = 100

pub type Directions = Text where it.char_count() <= 300, "Keep the directions to 300 characters."

pub data ParkDetails { name: Name, directions: Directions }
pub data Park { details: ParkDetails, equipment: List<Equipment> }

pub type ParkChange =
  | added
  | reworded(was: ParkDetails, now: ParkDetails)
  | edited  // Older reports have this in place of `reworded`.
  | found(Equipment)
  | lost(Equipment)
  | confirmed

// Any member may change a park, so each change is kept with who made it.
pub data Report { author_id: Text, at: Moment, change: ParkChange }
