// What's kept back from routine messages, for the sake of urgent ones.
import ./radio { Airtime }

pub type Kind = routine | urgent

pub data Reserve { airtime: Airtime = 0 }

// How much of its allowance a gateway must have left after a message of this kind.
pub fn Reserve.airtime_kept_from(self, kind: Kind) -> Airtime {
  match kind {
    :routine => @airtime
    :urgent => 0
  }
}
