// How far guests may be from a hut at each temperature.
import json { Json }
import sql { Row }
import ./terrain { Minutes }

// Wider than anything that has been measured on Earth.
pub type Celsius = Int where -100 <= it <= 100

// The limit from `down_to_celsius` up to where the next warmer band begins.
pub data Band is Json, Row { down_to_celsius: Celsius, minutes: Minutes }

// The bands may be in any order.
pub data Limits { bands: List<Band> } where is_consistent(bands)

// Whether each temperature has one limit, and no colder band allows more than a warmer one.
pub fn is_consistent(bands: [Band]) -> Bool {
  bands.all(band => {
    bands.count(other => other.down_to_celsius == band.down_to_celsius) == 1
      and bands.all(
        other => other.down_to_celsius < band.down_to_celsius or other.minutes >= band.minutes
      )
  })
}

// It's none below the coldest band, where nobody may go out.
pub fn Limits.at(self, celsius: Celsius) -> Minutes? {
  claim (result is none) == every band in @bands { celsius < band.down_to_celsius }
  claim if result is some(minutes) {
    any band in @bands {
      band.minutes == minutes
        and band.down_to_celsius <= celsius
        and every other in @bands { not band.down_to_celsius < other.down_to_celsius <= celsius }
    }
  }

  reached = @bands.filter(band => band.down_to_celsius <= celsius)
  reached.max_by(band => band.down_to_celsius)?.minutes
}

pub proof fn colder_never_allows_more(limits: Limits, colder: Celsius, warmer: Celsius) {
  require colder <= warmer
  claim if limits.at(colder) is some(minutes) {
    limits.at(warmer) is some(more) and minutes <= more
  }
}
