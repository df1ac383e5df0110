// Choices that change how a query is run, and never what it returns.

pub type Side = left | right
pub type Period = Int where it >= 1

pub data Tuning {
  // The operand that starts each search of a filter. With none, it's the smaller one.
  driver: Side? = none,

  // The left operand hands a search over to the right one after it has missed this many times.
  patience: Size = 4,

  // A search among nested subjects leaps once in this many misses. A leap costs several seeks.
  misses_per_leap: Period = 16,

  // An operator saves its spans once its seeks, or wasted pages, are this far beyond one scan's.
  spare_seeks: Size = 256,
}
