// The state of the instrument.
import ./glazes { Glazing }
import ./tile
import ./tuning { twelve }

pub var tuning = twelve
pub live glazing = Glazing(@tuning)

// The note that intervals are measured from.
pub live root = tile.middle_c
