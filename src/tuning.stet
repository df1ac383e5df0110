// Choices that change how a query is run, and never what it returns.

pub type Side = left | right

pub data Tuning {
  // The operand that starts each search of a filter. With none, it's the smaller one.
  driver: Side? = none,

  // The left operand hands a search over to the right one after it has missed this many times.
  patience: Size = 4,

  // An operator saves its spans once it has made this many more seeks than one scan could need.
  spare_seeks: Size = 256,
}
