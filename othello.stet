// A directory of meters, which tells small relays which collector owns each one.

pub module
