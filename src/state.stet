// What the server saves, and the rules that it follows. Rows are held in memory, and each change is
// synced to a log on disk before the reply is sent.
part rules

import unicode
import server/members
import server/private_rows { Private }
import server/saved_state { Tx }
import server/store
import ../share/roles { Role }
import ./rows { Conversation, Deed, Event, Keeping, Offer, Player }
import ./squad { Squad }

pub type UserName = Text
  where not it.is_blank() and it.char_count() <= 100, "Enter a name of up to 100 characters."

// Case, spacing and the kind of hyphen make no difference to a name. Nor do the unseen characters
// that come along when it's pasted.
pub fn name_key(name: Str) -> Text {
  var seen = ""
  for char in name.chars {
    kind = unicode.category(char)
    if char.is_space() or kind is :control or unicode.is_default_ignorable(char) { continue }
    seen.push_char(if kind is :dash_punctuation { '-' } else { char })
  }

  unicode.name_key(seen)
}

pub data NameIndexes { name: store.Index<Text> }

// This isn't unique, since some accounts shared a name before there was a rule.
pub NameIndexes is store.Indexes<Text, UserName> {
  fn add_keys(edit self, _id: Text, name: UserName) { @name.add(name_key(name)) }
}

pub data PlayerIndexes { name: store.Index<Text>, scout: store.Index<Text> }

pub PlayerIndexes is store.Indexes<Text, Player> {
  fn add_keys(edit self, _id: Text, player: Player) {
    // A unique index would keep the server from starting on a list that already has a name twice.
    @name.add(name_key(player.profile.name))
    if player.scout_id is some(id) { @scout.add(id) }
  }
}

pub type State {
  // By user id. Others are shown these, and not email addresses.
  pub names: store.Table<Text, UserName, store.InMemory, NameIndexes> = store.Table(),

  // The id of whoever last invited each account, by its own. The oldest accounts have no row.
  pub senders: store.Table<Text, Text> = store.Table(),
  pub players: store.Table<Text, Player, store.InMemory, PlayerIndexes> = store.Table(),  // by id

  // The id of the player at each position. It's empty until it's first saved.
  pub lineup: List<Text?> = [],
  pub kept: List<Keeping> = [],

  // By the player's id and then the row's own. The player is a private row's owner.
  pub conversations: store.Table<(Text, Text), Private<Conversation>> = store.Table(),
  pub offers: store.Table<(Text, Text), Private<Offer>> = store.Table(),
  pub history: store.Table<(Text, Text), Event> = store.Table(),
}

pub State is store.Tables

pub const database = saved_state.Database<State>.new()

// Users sign in with an email address that they've shown is theirs. Their session is in a cookie.
pub const store_options: saved_state.Options = saved_state.Options {
  members: members.Options {
    token_transport: :cookie,
    names: :confirmed_emails,
    // So that a manager who leaves can be removed by the next one.
    top_role: Role.manager.rank(),
  },
}

pub State is saved_state.Stored {
  keeps_members = true
  keeps_jobs = true
  staff_role = Role.manager.rank()  // The lowest rank for an export that takes `Staff`.

  // This runs after every change, whichever mutation, job or sign-up made it. If a rule is broken,
  // nothing is saved. A `proved require` also shows that no mutation ever tries to break it.
  fn rules(before: State, after: State, edit tx: Tx) {
    // A new table won't compile until it's listed here, as a reminder to give it a rule.
    State {
      names,
      senders,
      players: _,
      lineup: _,
      kept: _,
      conversations: _,
      offers: _,
      history: _,
    } = after

    // ## Accounts

    only_own_name = names.all_changes(before.names, (id, _, _) => id == tx.user_id)
    tx.guard_rule("only the manager sets someone else's name", is_manager(tx) or only_own_name)

    free_account_names = tx.keeps_rule(
      "no account is given a name that another has",
      gives_accounts_free_names(before, after),
    )
    proved require free_account_names

    own_invitations =
      senders.all_changes(before.senders, (_, _, now) => now is none or now == tx.user_id)
    true_senders = tx.keeps_rule("an invitation is saved under whoever sent it", own_invitations)
    proved require true_senders

    tx.guard_rule(
      "an invitation's sender is always a manager who can sign in",
      has_only_active_senders(after, tx),
    )

    // ## The list of players

    tx.guard_rule("no player is given a name that's taken", gives_free_names(before, after))

    own_players = tx.keeps_rule(
      "a scout changes only their own players",
      is_manager(tx) or changes_own_players(before, after, tx),
    )
    proved require own_players

    manager_edits_signed = tx.keeps_rule(
      "only the manager edits a signed player",
      is_manager(tx) or edits_no_signed_player(before, after),
    )
    proved require manager_edits_signed

    tx.guard_rule(
      "a player's scout is always someone who can sign in and scout",
      has_only_active_scouts(after, tx),
    )

    deleted_after_talks = tx.keeps_rule(
      "only a player who has refused or been dropped is deleted",
      deletes_only_after_talks(before, after),
    )
    proved require deleted_after_talks

    // ## Offers and decisions

    manager_decides = tx.keeps_rule(
      "only the manager records offers, signings and refusals, or deletes a player",
      is_manager(tx) or changes_no_standing(before, after),
    )
    proved require manager_decides

    manager_offers = tx.keeps_rule(
      "only the manager makes an offer, and nobody rewrites one",
      only_adds_offers(before, after, tx),
    )
    proved require manager_offers

    manager_renames = tx.keeps_rule(
      "only the manager changes whom an offer or a decision is about",
      is_manager(tx) or renames_only_prospects(before, after),
    )
    proved require manager_renames

    fixed_order =
      tx.keeps_rule("the order of signing never changes", reorders_no_signing(before, after))
    proved require fixed_order

    // This rests on `tx.new_id` sorting after earlier ids, which a proof doesn't know.
    tx.guard_rule("the latest signing comes last", signs_last(before, after))

    // ## The lineup

    manager_chooses = tx.keeps_rule(
      "only the manager chooses the lineup",
      is_manager(tx) or after.lineup == before.lineup,
    )
    proved require manager_chooses

    moves_have_a_cause = tx.keeps_rule(
      "the lineup only changes by a choice, or along with the signed players",
      after.lineup == before.lineup
        or changes_squad(before, after)
        or records_a_choice(before, after)
        or saves_what_was_shown(before, after),
    )
    proved require moves_have_a_cause

    tx.guard_rule(
      "the lineup that's saved is playable, and as full as it can be",
      saves_full_lineup(before, after),
    )

    // ## Kept players

    manager_keeps = tx.keeps_rule(
      "only the manager keeps a player, or stops keeping them",
      is_manager(tx) or after.kept == before.kept,
    )
    proved require manager_keeps

    keepings_recorded = tx.keeps_rule(
      "a keeping only starts or ends with an entry in the history, or ends when its player leaves",
      accounts_for_keepings(before, after),
    )
    proved require keepings_recorded

    // ## Conversations and the history

    own_talks = tx.keeps_rule(
      "only a player's scout logs their conversations, or says how talks are going",
      changes_own_talks(before, after, tx),
    )
    proved require own_talks

    own_conversations = tx.keeps_rule(
      "only its author logs a conversation, or deletes it while its player is listed",
      changes_own_conversations(before, after, tx),
    )
    proved require own_conversations

    fixed_conversations =
      tx.keeps_rule("a conversation is never rewritten", rewrites_no_conversation(before, after))
    proved require fixed_conversations

    true_history = tx.keeps_rule(
      "the history names whoever acted, and is never rewritten",
      only_adds_history(before, after, tx),
    )
    proved require true_history
  }

  // These are also tested on the saved rows when a new release starts.
  fn invariants(before: State, after: State, edit checks: saved_state.Checks) {
    no_orphans = checks.keeps_rule(
      "nothing is kept about a player who isn't listed",
      leaves_no_orphans(before, after),
    )
    proved require no_orphans

    true_owners = checks.keeps_rule(
      "a private row belongs to the player that it's under",
      files_rows_by_owner(before, after),
    )
    proved require true_owners

    kept_in_place = checks.keeps_rule(
      "a kept player is on the field, at the position where they were kept",
      leaves_kept_in_place(before, after),
    )
    proved require kept_in_place
  }
}

// Whoever leaves their position stops being kept.
pub fn State.set_lineup(edit self, lineup: List<Text?>) {
  claim identical(self, State { ..old self, lineup, kept: @kept })
  claim every it: Keeping {
    @kept.has(it) == ((old @kept).has(it) and it.holds_in(lineup))
  }

  @lineup = lineup
  @kept.retain(it => it.holds_in(lineup))
}

pub fn State.name_of(self, user_id: Str) -> Text { @names.get(user_id) else "" }

pub fn State.has_account_named(self, name: Str) -> Bool {
  @names.count_by(it => it.name, name_key(name)) > 0
}

pub spec fn State.has_no_players_of(self, scout_id: Str) -> Bool {
  every id: Text { @players.row(id)?.scout_id != scout_id }
}

pub fn State.player_named(self, name: Str) -> Player? {
  @players.all_with_key(it => it.name, name_key(name)).values().first()
}
