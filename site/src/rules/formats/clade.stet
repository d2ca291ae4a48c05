// A tree as it's written, before its forks have dates and its homes are lands.

// What the comments say of a clade. A range's ends are in millions of years, in either order.
pub data Notes { home: Text? = none, range: (F64, F64)? = none }

pub data Clade { name: Text, notes: Notes, length: F64?, children: List<Clade> }

pub data BadTree { reason: Text }
