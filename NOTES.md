# Notes

## Open questions
- **Is there ever more than one manager?** The brief says "the manager". Here that's a role, which a manager can give to someone else, so that the job can be handed on.
- **Does "belong to one scout" cover reading too?** Here it does, except that the manager can read every conversation. A new scout reads what the earlier ones wrote.
- **May the manager scout?** Here they may, but only by becoming that prospect's one scout.
- **Is someone who has refused still a prospect?** Here they aren't, so they're never marked as needed. The manager can reopen talks.
- **Does a signing need an offer?** Here it doesn't, since current players have contracts from before the app.

## Rules that must always hold

### Who may see and do what
| | Coach | Scout | Manager |
|-|-|-|-|
| See the field, the players, how talks are going and the history | yes | yes | yes |
| Enter a player, or take on a prospect who has no scout | | yes | yes |
| Edit a player | | their own, unless signed | any |
| Hand a player to another scout, or give them up | | their own | any |
| Read a player's conversations | | their own | any |
| Log a conversation, and say how talks are going | | their own | their own |
| Make offers, see their terms, and record signings and refusals | | | yes |
| Delete a player, invite people and give roles | | | yes |

Someone who isn't signed in sees nothing, and nobody joins without an invitation.

### The field
- No player covers two positions at once.
- Only signed players are on the field, each at a position that they can play.
- The field has as many of its nine positions filled as the signed players allow.
- A prospect is marked as needed exactly when signing them would increase the positions filled.
- The position changes that are shown for a prospect are the ones that happen if they sign next.
- A signing never costs a player on the field their place on it.

### Recruiting
- Only the manager makes offers, and records signings and refusals.
- Each prospect's conversations belong to one scout at a time. Nobody else adds to them.
- Nobody takes a prospect from their scout, except the manager.
- A prospect's scout is always someone who can sign in and scout.
- Nobody but the manager learns what a player has been offered.
- Nobody is on the list twice under one name.
- An offer's terms, and the history, are never rewritten.
- When a player is deleted, their conversations, offers and history go too.

## Other rules
