// The throw that the player is setting up.
import ./physics
import ./throw { Throw }

pub var throw = Throw {}
pub live pose = physics.in_hand(@throw)
