# Notes

A player's *place* is a position or the reserve, and a *change* is one player getting another place. A *kept* player is one whom the manager keeps at their position.

## Rules that must always hold

### Who may see and do what
| | Coach | Scout | Manager |
|-|-|-|-|
| See the field, the players, how talks are going, follow-up dates, scouting reports and the history | yes | yes | yes |
| Enter a player, or take on a prospect who has no scout | | yes | yes |
| Edit a player | | their own, unless signed | any |
| Rename a player | | their own, while they're a prospect with no offer out | any |
| Hand a player to another scout, or give them up | | their own | any |
| Read a player's conversations | | their own | any |
| Log a conversation, and say how talks are going | | their own | their own |
| Delete a conversation that they wrote | | with their own player | with their own player |
| Make offers, see their terms, and record signings and refusals | | | yes |
| Choose the lineup, keep a player and stop keeping them | | | yes |
| Delete a player, invite people and give roles | | | yes |

Nobody may do more than this table gives them. Someone who isn't signed in sees nothing, and nobody joins without an invitation.

### The field
- Only signed players are on the field, each at a position that they can play. No player covers two positions at once.
- The field has as many of its nine positions filled as the signed players allow.
- A prospect is marked as needed exactly when signing them would increase the positions filled.
- The changes that are shown for a prospect are the ones that happen if they sign next.
- A signing never costs a player on the field their place on it.
- Choosing a lineup never leaves the field less full, and makes just the changes that were shown.
- Nobody's place changes except by that choice, a signing, a release or a change to a signed player's positions. Keep here and Stop keeping move nobody.
- The latest signing comes last in the order of signing, and the rest of that order never changes.

### Kept players and plans
- A kept player is always on the field, at the position where they were kept. They still move when there's no other way to fill as many positions, and the keeping then ends.
- No change of positions ends a keeping that the manager wasn't shown first.
- No plan ends more keepings than an equally full plan of the same prospects.
- Everyone whom Fill the gaps ticks fills one more position.

### Recruiting
- Each prospect's conversations belong to one scout at a time, who is always someone who can sign in and scout. Nobody else adds to them.
- While a player is listed, nobody but its author removes a conversation with them.
- Nobody but the manager learns what a player has been offered.
- The checks on saving never depend on an offer's terms or a conversation's words.
- A conversation, an offer's terms and the history are never rewritten.
- When a player is deleted, their conversations, offers and history go too.

### Names and accounts
- No player is given a name that's on the list, and no account a name that another account has.
- Once a manager is disabled or demoted, nobody joins on an invitation that they had sent.

## Other rules

### The lineup
- The lineup is saved, and a prospect's moves, What if and the positions that could make room all start from it. Data that has none saved has the lineup that signing its players in turn gives.
- A signing takes the position that needs the fewest moves, and their best one if that's a tie. It may move a player whom the manager placed.
- Releasing a signed player, or changing their positions, makes the fewest changes that fill as many positions as the signed players allow.
- The manager can place a signed player at any position that they can play, unless fewer positions could then be filled. The others make room with the fewest changes, and other positions may end up empty. Placing someone where they play changes nothing.
- Use best positions gives an equally full lineup with the most players at their best position, and of those, one with the fewest changes. If it would gain nothing, it changes nothing.
- When placing, releasing or changing positions, a tie goes to the lineup with the most players at their best position. Any tie that's left, there or in Use best positions, is settled by the earliest signed player whose place differs. They get their best position if they can, or else the first in this order: L, S, 1V, 2V, 3V, 2P, 3P, 2K, 3K, the reserve.
- Placing and Use best positions add an entry to the history of each player whose place they change. A signing, a release or a change of positions adds none for those whom it moves.

### Kept players
- The manager can keep any number of the players on the field. Keep here and Stop keeping each add an entry to that player's history, unless another manager has just done the same.
- A signing, a release or a change of positions moves as few kept players as it can, even if that takes more changes. The rules and ties for the lineup choose among the lineups that are left.
- Use best positions moves no kept player. Placing someone is refused if it would have to move another player who is kept, and the refusal names them. If the field would be less full whoever moved, it says that instead.
- A change that's shown says if it ends a keeping. A keeping that ends in that way gets no entry in the history.

### What if
- A plan signs the prospects in the order of ticking, and last those who'd move a kept player. If that ends more keepings than it has to, the plan is instead the lineup with the fewest changes of those that end the fewest. A kept player who finishes where they were kept is drawn as kept.
- Real signings are made one at a time, so their order can matter, and they can end a keeping that the plan spares.
- Fill the gaps adds the fewest prospects who fill the most. It chooses by the fewest keepings that the whole plan ends, then offers that are out, then the warmest talks, and then whoever was entered first. It's unavailable until the plan has caught up with the ticks.

### Questions, and screens that are out of date
- Placing a player and Use best positions ask first, and Keep here and Stop keeping don't. Saving an edit asks only if it would end anybody's keeping, the edited player's included. That question lists every change, and Cancel leaves the form as it was.
- A request is refused if what it rests on has changed since the manager saw it, and a change elsewhere on the field doesn't stop it.

  | Request | What it rests on |
  |-|-|
  | Keep here, Stop keeping | The player's position on the field. |
  | Placing, Use best positions | The changes that were shown, with the names in them and the keepings that they end. |
  | Confirming an edit | Those same changes, and the player's details. This question doesn't follow other people's changes, so Save then asks afresh, if it still has to. |
  | A decision about a player | Their name, standing, offer and positions, whether the field is fuller with them than without, how signing them would move a kept player, and the changes that releasing them would make. |

### Editing a player
- The saved best position stays ticked exactly when the new best was already ticked, whether that tick was saved or just made. Otherwise it's replaced. Positions that are passed on the way make no difference. Once the saved best has been ticked or unticked by hand, it stays so whichever other best is chosen.
- The best position and the ticks are one thing. If two people have changed it, the form says what the other saved and marks no single tick. Use theirs gives exactly what was saved. Keep mine leaves exactly what I had, and choosing yet another best still goes by the saved best that my form began with. Changes to different things both survive.

### Offers and decisions
- A prospect who has an offer out is still a prospect, and isn't on the field. Someone who has refused isn't a prospect, so is never marked as needed, until the manager reopens talks.
- A signing needs no offer, since current players have contracts from before the app. A player who signed with no offer adds nothing to the totals.
- A signed player who fills no extra position is a reserve. The manager may still make such an offer or signing, and is told that it fills nothing.
- Pay is in whole euros for the season. An offer's terms aren't stored on the device, so Escape, Cancel or a reload discards those that weren't recorded.
- An offer stays out after its deadline, marked as overdue, and can still be accepted.
- A new offer closes the one that's out. So does a refusal or a withdrawal, and releasing a player closes the one that they accepted.
- The app only records offers. It sends nothing to players.

### Scouts and conversations
- Whoever enters a player is their first scout, and stays so after a signing or a refusal. The manager scouts only by becoming that prospect's one scout.
- A player's new scout can read the earlier conversations.
- The history says who deleted a conversation. Deleting one that has already gone is refused.
- A conversation with no new follow-up date clears one that was due, and leaves one that's ahead. Signing, refusing or dropping clears it too.
- Days are Finland's. A follow-up or an offer's deadline can't be set in the past.

### The list
- There's one list, and no rollover to a new season. The manager releases those who leave.
- Only a player who has refused or been dropped can be deleted. Copies may remain in the store's log and in backups.
- Searching Players finds a position by its code, or its Finnish or English name, in any case. A search matches parts of words, so "L" and "S" find others too.

### Names
- For players and accounts alike, names that differ only in case, spaces, unseen characters or the kind of hyphen are the same name, so a namesake needs a middle name. Another order of the words, a misspelling or a lookalike letter makes a different name. Two that already share a name keep working, and stay as they are until someone renames or deletes one.
- An invited or disabled account holds its name too. People may change their own name's case or spacing, and an address may be invited again under its own name.
- A scout may rename their player again once an offer is withdrawn or talks are reopened. Closed offers and the history always go with today's names.

### Accounts and invitations
- "The manager" is a role, which a manager can give to others too. One who is added by ADMIN_EMAIL gets the first free name of "Manager", "Manager 2", "Manager 3" and so on.
- Disabling a scout, or making them a coach, leaves their players with no scout.
- Disabling or demoting a manager withdraws every unaccepted invitation that they sent, whatever its role. Restoring the manager doesn't restore those, and people who have accepted stay.
- Disabling or demoting someone asks first, and says what becomes of their players and invitations. The numbers keep up while the question is open, and confirming takes whatever they have by then.
- An invitation's sender is whoever last invited that address, and People shows their name. One from before senders were saved is withdrawn when any manager is disabled or demoted, though not for a removal from before senders were saved. Someone who has only been invited as a manager doesn't count as one.
