// What a coordinator can correct of an application. decisions.stet says when.
import json { Json }
import sql { Row }
import unicode
import ./details { AntennaHeight, Town, town_and_key }
import ./geography { Latitude, Longitude, Position }
import ./towns

// A field that's none stays as it was.
pub data Correction is Json {
  town: Town? = none,
  latitude: Latitude? = none,
  longitude: Longitude? = none,
  antenna_height_m: AntennaHeight? = none,
}

// The town is any text, since an earlier release may have saved one that's no longer allowed.
pub data Details is Row {
  town: Text = "",
  town_key: Text = "",
  latitude: Latitude = 0.0,
  longitude: Longitude = 0.0,
  antenna_height_m: Int = 0,
}

pub fn Details.position(self) -> Position { geography.position_of(@latitude, @longitude) }

pub fn Details.correct(edit self, correction: Correction) {
  claim is_corrected(self, old self, correction)

  if correction.town is some(town) { (@town, @town_key) = town_and_key(town) }
  @latitude = correction.latitude else @latitude
  @longitude = correction.longitude else @longitude
  @antenna_height_m = correction.antenna_height_m else @antenna_height_m
}

// The pattern has every field, so a new one won't compile until it's been considered here.
pub spec fn is_corrected(details: Details, was: Details, correction: Correction) -> Bool {
  Correction { town, latitude, longitude, antenna_height_m } = correction
  details.latitude == (latitude else was.latitude)
    and details.longitude == (longitude else was.longitude)
    and details.antenna_height_m == (antenna_height_m else was.antenna_height_m)
    and if town is some(given) {
      details.town == unicode.trim(given) and details.town_key == towns.search_key(details.town)
    } else {
      details.town == was.town and details.town_key == was.town_key
    }
}
