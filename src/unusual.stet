// Which sightings wait for a reviewer.
import json { Json }
import sql { Row }
import ./access { Species }

// A sighting begins as accepted or pending, and a reviewer makes it confirmed or rejected.
pub type Status = accepted | pending | confirmed | rejected
pub Status is Json
pub Status is Row

// An area is this far around a site. With fewer complete outings there in the season than
// `well_watched`, it's no surprise that a species has never been reported.
pub const area_radius_km = 50.0
pub const well_watched = 20

// What has been reported in a checklist's area and season, in any year.
pub data History { outings: Int, reported: Set<Int> }

pub fn first_status(species: Species, history: History) -> Status {
  claim result
    == if species.is_rare
        or species.is_protected
        or (history.outings >= 20 and not history.reported.has(species.id.value)) {
          :pending
        } else {
          :accepted
        }

  // A protected species never depends on the history, or sending a checklist would be a way to ask
  // whether others have seen it nearby.
  if species.is_protected or species.is_rare { return :pending }
  is_surprise = history.outings >= well_watched and not history.reported.has(species.id.value)
  if is_surprise { :pending } else { :accepted }
}

// Returns a sighting's status once its checklist is corrected. `history` is that of the new area
// and season.
pub fn corrected_status(was: Status, species: Species, history: History) -> Status {
  claim result
    == if was != :rejected and first_status(species, history) == :pending { :pending } else { was }

  // No bird joins or leaves its member's list.
  claim (result == :rejected) == (was == :rejected)

  // A correction is no way around a reviewer. What counts after one counted before, and would
  // count on a new checklist.
  claim if result is :accepted | :confirmed {
    was == result and first_status(species, history) == :accepted
  }

  if was is :accepted | :confirmed and first_status(species, history) == :pending {
    return :pending
  }

  was
}
