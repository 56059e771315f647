// Has the package proved not to panic, in its own folder. Users can't import this file.
//
// The `must` line can't go in a module that they do import. Their releases would then have to prove
// the package's guards again, and would fail.

must only panic explicitly

import ./deadlines
