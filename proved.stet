// Stet looks for a file of this name, and proves the modules that it imports together, as a
// library. These are only here for their claims, and the package's users can't import them.

import ./proved/bookmark_sessions
import ./proved/no_panics
