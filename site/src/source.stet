// Who set up a throw. Start over wins back the third star, so it has to know a hint's set-up from
// the player's own, even when the two are the same throw.
import json { Json }
import ./throw { Throw }

// A hint's throw is remembered, since the player may go on to move the dials. Older saved games
// don't record who set them.
pub type Source = player | hint(Throw) | unrecorded
pub Source is Json

// Stands in for a source that wasn't saved. An attempt with its third star has had no hint.
pub fn Source.assumed(is_unaided: Bool) -> Source {
  if is_unaided { :player } else { :unrecorded }
}

pub data SetUp { throw: Throw = Throw {}, source: Source = :player }

// These throws, as a player would set them up by hand.
pub fn by_hand(throws: [Throw]) -> List<SetUp> {
  claim result.map(set_up => set_up.throw) == throws

  throws.map(throw => SetUp { throw })
}
