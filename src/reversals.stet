// Two bulletins that change the same part have to keep their order through revisions, since the
// later one was written for gearboxes that had had the earlier.
import ./bulletin { Number }

pub data Reversal { bulletin: Number, ahead_of: Number }
