// Everyone on the list, in a table to search, filter and sort.
import fields
import extra/data_table { DataTable, FilterOption, Query }
import ../../share/positions { Position }
import ../../share/profile { Profile }
import ../../share/standing { Standing }
import ../../share/talks { Interest }
import ../../src/account
import ../../src/cards { Card }
import ../../src/places { Fit }
import ../../src/players
import ./layout { Shell }
import ./player_forms { AddPlayerLink }
import ./player_parts { InterestStatus, PositionChips, StandingBadge }

// A Fit with no details, in the order that the table starts in.
table Verdict  | label: Str {
  needed       | "Needed"
  not_needed   | "Not needed"
  plays        | "On the field"
  reserve      | "Reserve"
  out_of_talks | "Out of talks"
}

table verdict(fit: Fit) -> Verdict {
  :needed(_)    => :needed
  :not_needed   => :not_needed
  :plays(_)     => :plays
  :reserve      => :reserve
  :out_of_talks => :out_of_talks
}

data Row {
  id: Text,
  profile: Profile,
  positions: List<Position>,
  position_words: List<Text>,  // For the search, which only knows a position by its English name.
  verdict: Verdict,
  standing: Standing,
  interest: Interest?,
  scout: Text,
}

Row is fields.Fields

fn Row.new(card: Card) -> Row {
  Row {
    id: card.id,
    profile: card.profile,
    positions: card.profile.positions(),
    position_words: card.profile.positions().map(it => "{it.code} {it.finnish}"),
    verdict: verdict(card.fit),
    standing: card.standing,
    interest: if card.standing.is_open() { card.interest } else { none },
    scout: card.scout else "Nobody",
  }
}

fn option(value: Str, label: Str) -> FilterOption { FilterOption { value, label } }

fn columns() -> List<data_table.Column> {
  [
    data_table.column("profile.name", "Name"),
    data_table.column("profile.club", "Club"),
    data_table.column(
      "positions",
      "Positions",
      sortable: false,
      options: Position.all.map(it => option(it.name, it.label)),
      cell_class: "card-top",
      also_shows: ["position_words"],
    ),
    data_table.column("verdict", "Fit", options: Verdict.all.map(it => option(it.name, it.label))),
    data_table.column(
      "standing",
      "Standing",
      options: Standing.all.map(it => option(it.name, it.label)),
    ),
    data_table.column(
      "interest",
      "Talks",
      options: Interest.all.map(it => option(it.name, it.label)),
    ),
    data_table.column("scout", "Scout", filter: true),
  ]
}

view PlayersScreen(
  edit search: Text = "",
  edit filter: Text = "",
  edit sort: Text = "",
  edit page: Int = 1,
  edit page_size: Int = 25,
) at "/players" in Shell {
  live me = await Server.account.me()
  live everyone = await Server.players.list()
  live rows = @everyone.map(card => Row(card))
  live query = Query {
    search: @search,
    filter: @filter,
    sort: @sort,
    page: @page,
    page_size: @page_size,
  }

  live table = data_table.table(
    @rows,
    row => row.id,
    columns(),
    @query,
    default_sort: "verdict",
    on.query: (@search, @filter, @sort, @page, @page_size) = value.parts(),
  )

  <title>"Players"</title>
  <main class="flow">
    <header>
      <hgroup>
        <h1>"Players"</h1><p>"Next season's squad, and everyone who has been scouted for it."</p>
      </hgroup>
      if @me.can_scout { <AddPlayerLink/> }
    </header>
    <DataTable table={@table} label="Players" empty="Nobody has been entered yet.">
      view cell(row, field) {
        match field {
          "profile.name" => <a class="row-link player-name" href="/players/{row.id}">
            {row.profile.name}
          </a>
          "positions" => <PositionChips profile={row.profile}/>
          "verdict" => <span class={if row.verdict is :needed { "badge needed" } else { "muted" }}>
            {row.verdict.label}
          </span>
          "standing" => <StandingBadge standing={row.standing}/>
          "interest" => if row.interest is some(interest) { <InterestStatus interest={interest}/> }
          else => "{@table.cell_text(row, field)}"
        }
      }
    </DataTable>
  </main>
}
