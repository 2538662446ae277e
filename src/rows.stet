// The rows that the server saves. The page has types of its own, so a field that's added here isn't
// sent to anyone until a query chooses to.
import ../share/profile { Profile }

pub data Player { profile: Profile }
