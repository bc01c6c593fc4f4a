// Which sightings wait for a reviewer.
import json { Json }
import sql { Row }
import ./access { Species }

// A sighting begins as accepted or pending, and a reviewer makes it confirmed or rejected.
pub type Status = accepted | pending | confirmed | rejected
pub Status is Json
pub Status is Row

pub fn first_status(species: Species) -> Status {
  claim result == if species.is_rare or species.is_protected { :pending } else { :accepted }

  if species.is_rare or species.is_protected { :pending } else { :accepted }
}
