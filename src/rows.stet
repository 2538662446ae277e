// The rows that the server saves. The page has types of its own, so a field that's added here isn't
// sent to anyone until a query chooses to.
import ../share/profile { Profile }
import ../share/standing { Standing }

pub data Player {
  profile: Profile,
  scout_id: Text?,  // The one person whom their conversations belong to.
  standing: Standing = :prospect,

  // This is new each time that their standing is set, and sorts after all earlier ones. So it tells
  // a screen that's out of date from one that isn't, and gives the order of signing.
  revision: Text,
}
