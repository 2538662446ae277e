# Notes

## Open questions
None.

## Rules that must always hold

### Who may see and do what
| | Coach | Scout | Manager |
|-|-|-|-|
| See the field, the players, how talks are going and the history | yes | yes | yes |
| Enter a player, or take on a prospect who has no scout | | yes | yes |
| Edit a player | | their own, unless signed | any |
| Rename a player | | their own prospects, unless an offer is out | any |
| Hand a player to another scout, or give them up | | their own | any |
| Read a player's conversations | | their own | any |
| Log a conversation, and say how talks are going | | their own | their own |
| Delete a conversation that they wrote | | with their own player | with their own player |
| Make offers, see their terms, and record signings and refusals | | | yes |
| Choose the lineup, keep a player and stop keeping them | | | yes |
| Delete a player, invite people and give roles | | | yes |

Someone who isn't signed in sees nothing, and nobody joins without an invitation.

### Accounts
- Once a manager is disabled or demoted, nobody joins on an invitation that they had sent.
- No account is given a name that another account has.

### The field
- No player covers two positions at once.
- Only signed players are on the field, each at a position that they can play.
- The field has as many of its nine positions filled as the signed players allow.
- A prospect is marked as needed exactly when signing them would increase the positions filled.
- The position changes that are shown for a prospect are the ones that happen if they sign next.
- A signing never costs a player on the field their place on it.
- Choosing a lineup never leaves the field less full, and makes just the changes that were shown.
- Only the manager chooses the lineup.
- Nobody's place changes except by that choice, a signing, a release or a change to a signed player's positions.
- The latest signing comes last in the order of signing, and the rest of that order never changes.
- Only the manager keeps a player or uses Stop keeping, and doing so moves nobody.
- A kept player is always on the field, at the position where they were kept.
- A kept player still moves when there's no other way to fill as many positions.
- No change of positions ends a keeping that the manager wasn't shown first.
- No plan ends more keepings than an equally full plan of the same prospects.
- Everyone whom Fill the gaps ticks fills one more position.
- While nobody is kept, every lineup and every prospect's moves are as they were before players could be kept.

### Recruiting
- Only the manager makes offers, and records signings and refusals.
- Only the manager changes the name of a player who has an offer out, or has signed, refused or been dropped.
- Each prospect's conversations belong to one scout at a time. Nobody else adds to them.
- While a player is listed, nobody but its author removes a conversation with them.
- Nobody takes a prospect from their scout, except the manager.
- A prospect's scout is always someone who can sign in and scout.
- Nobody but the manager learns what a player has been offered.
- The checks on saving never depend on an offer's terms or a conversation's words.
- No player is entered under a name that's on the list, or renamed to one.
- A conversation, an offer's terms and the history are never rewritten.
- When a player is deleted, their conversations, offers and history go too.

## Other rules
- There's one list, and no rollover to a new season. The manager releases those who leave.
- "The manager" is a role, which a manager can give to others too.
- The manager may scout, but only by becoming that prospect's one scout.
- A player's *place* is a position or the reserve. A *change* is one player getting another place.
- The lineup is saved, and a prospect's moves, What if and the positions that could make room all start from it. Data from before it was saved has the lineup that signing its players in turn gives.
- The manager can keep any number of the players who are on the field. Keep here and Stop keeping don't ask first, and each adds an entry to that player's history.
- Both are refused if the player is no longer at the position that the manager saw. If another manager has just done the same, nothing changes and there's no second entry.
- The app makes room around kept players, even if that takes more changes. The rules and ties below choose among the lineups that leave them alone.
- If every fullest lineup moves a kept player, a signing, a release or a change of positions moves as few of them as it can.
- Saving new positions asks first if that would end anybody's keeping, the edited player's included. The question lists every change, and Cancel leaves the form as it was. Any other edit asks nothing.
- That question doesn't follow other people's changes. Confirming is refused if the player has been edited since, or if the changes, the names in them or the keepings that they end are no longer the ones shown. Save then asks afresh, if it still has to.
- What if signs the prospects in the order of ticking, and last those who'd move a kept player. If that ends more keepings than it has to, the plan is instead the lineup with the fewest changes of those that end the fewest. A kept player who finishes where they were kept is drawn as kept.
- Fill the gaps adds the fewest prospects who fill the most. It chooses by the fewest keepings that the whole plan ends, then offers that are out, then the warmest talks, and then whoever was entered first. It's unavailable until the plan has caught up with the ticks.
- Real signings are made one at a time, so their order can matter, and they can end a keeping that the plan spares.
- Placing someone is refused if it would have to move another player who is kept, and the refusal names them. If the field would be less full whoever moved, it says that instead.
- A player stops being kept when they leave that position, with no entry in the history. A move or a change that's shown says if it ends a keeping.
- A signing takes the position that needs the fewest moves, and their best one if that's a tie. It may move a player whom the manager placed.
- The manager can place a signed player at any position that they can play, unless fewer positions could then be filled. The others make room with the fewest changes, and other positions may end up empty. Placing someone where they play changes nothing.
- Use best positions gives an equally full lineup with the most players at their best position, and of those, one with the fewest changes. If it would gain nothing, it changes nothing.
- Releasing a signed player, or changing their positions, makes the fewest changes that fill as many positions as the signed players allow.
- When placing, releasing or changing positions, a tie goes to the lineup with the most players at their best position.
- Any tie that's left, there or in Use best positions, is settled by the earliest signed player whose place differs. They get their best position if they can, or else the first in this order: L, S, 1V, 2V, 3V, 2P, 3P, 2K, 3K, the reserve.
- Placing a player and Use best positions ask first. Confirming is refused if the changes, the names in them or the keepings that they end are no longer the ones shown. A change elsewhere on the field doesn't stop it.
- Each player whose place those two change gets an entry in their history. Those who are moved by a signing, a release or a change of positions don't.
- A signing needs no offer, since current players have contracts from before the app.
- A signed player who fills no extra position is a reserve. The manager may still make such an offer or signing, and is told that it fills nothing.
- In Edit, the saved best stays ticked exactly when the new best was already ticked, whether that tick was saved or just made. Otherwise it's replaced. Positions that are passed on the way make no difference. Once the saved best has been ticked or unticked by hand, it stays so whichever other best is chosen.
- In Edit, the best position and the ticks are one thing. If two people have changed it, the form says what the other saved and marks no single tick. Keep mine leaves exactly what I had, and Use theirs gives exactly what was saved. Changes to different things both survive.
- After Keep mine, choosing yet another best still goes by the saved best that my form began with.
- A prospect who has an offer out is still a prospect, and isn't on the field.
- Someone who has refused isn't a prospect, so is never marked as needed. The manager can reopen talks.
- Once an offer is withdrawn or talks are reopened, the scout may rename the player again. The closed offers and the history go with the new name.
- Whoever enters a player is their first scout. A scout keeps a player after a signing or a refusal.
- Any scout may take on a prospect who has none. A player's new scout can read the earlier conversations.
- Disabling a scout, or making them a coach, leaves their players with no scout.
- Disabling or demoting someone asks first, and says what becomes of their players and invitations. The numbers keep up while the question is open, and confirming takes whatever they have by then.
- Disabling or demoting a manager withdraws every unaccepted invitation that they sent, whatever its role. Restoring the manager doesn't restore those, and people who have accepted stay.
- An invitation's sender is whoever last invited that address, and People shows their name. One from before senders were saved is withdrawn when any manager is disabled or demoted, though not for a removal from before senders were saved. Someone who has only been invited as a manager doesn't count as one.
- Names that differ only in case, spaces, unseen characters or the kind of hyphen are the same name. A namesake needs a middle name. Another order of the words, a misspelling or a lookalike letter makes a different name. Two entries that already share a name stay until someone renames or deletes one.
- Accounts' names compare in the same way, and an invited or disabled account holds its name too. People may change their own name's case or spacing, and an address may be invited again under its own name. Accounts that already share a name keep working.
- A manager who is added by ADMIN_EMAIL gets the first free name of "Manager", "Manager 2", "Manager 3" and so on.
- How talks are going, the follow-up date and the scouting report are open to the whole club.
- The history says who deleted a conversation. Deleting one that has already gone is refused.
- A conversation with no new follow-up date clears one that was due, and keeps one that's ahead. Signing, refusing or dropping clears it too.
- Searching Players finds a position by its code, or its Finnish or English name, in any case. A search matches parts of words, so "L" and "S" find others too.
- Days are Finland's. A follow-up or an offer's deadline can't be set in the past.
- An offer stays out after its deadline, marked as overdue, and can still be accepted.
- A new offer closes the one that's out. So does a refusal or a withdrawal, and releasing a player closes the one that they accepted.
- Pay is in whole euros for the season. A player who signed with no offer adds nothing to the totals.
- A decision is refused if the player's name, standing, offer or positions changed since the manager saw them, or whether the field is fuller with them than without, or how signing them would move a kept player. A release is also refused if it would no longer make the changes that were shown.
- Only a player who has refused or been dropped can be deleted. Copies may remain in the store's log and in backups.
- An offer's terms aren't kept on the device, so Escape, Cancel or a reload discards those that weren't recorded.
- The app only records offers. It sends nothing to players.
