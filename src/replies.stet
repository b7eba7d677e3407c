// What customers say has become of their units.
import json { Json }
import ./records { Quantity }

// Each count is a total so far. `returning` includes the units that have already been sent back.
pub data Reply { returning: Quantity = 0, destroyed: Quantity = 0, used: Quantity = 0 }

pub Reply is Json

// The counts that one `reply` command gives.
pub data Amendment { returning: Quantity?, destroyed: Quantity?, used: Quantity? }

pub fn Reply.amended(self, given: Amendment) -> Reply {
  Reply {
    returning: given.returning else @returning,
    destroyed: given.destroyed else @destroyed,
    used: given.used else @used,
  }
}

pub fn Reply.fits(self, told: i128) -> Bool {
  told > 0 and i128(@returning) + i128(@destroyed) + i128(@used) <= told
}

pub fn Reply.describe(self) -> Text {
  "{@returning} returning, {@destroyed} destroyed, {@used} used"
}
