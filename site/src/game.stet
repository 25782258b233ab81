// The game that's being played.
import ./rules/oasis { Oasis }

pub var oasis = Oasis(:cliff)

pub live forecast = @oasis.forecast()
