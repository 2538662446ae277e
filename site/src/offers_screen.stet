// The manager's view of the offers that are out or accepted, and what they add up to.
import locale
import extra/data_table
import ../../src/offers { Book }
import ./layout { Shell }
import ./offers_panel { euros, OutcomeBadge }

fn columns() -> List<data_table.Column> {
  [
    data_table.column("name", "Player"),
    data_table.column("outcome", "Answer"),
    data_table.column("terms.answer_by", "Answer by"),
    data_table.column("terms.extras", "Other terms", sortable: false, cell_class: "wrap"),
    data_table.column("terms.pay", "Pay"),
  ]
}

view OffersScreen() at "/offers" in Shell {
  live book = await Server.offers.book()
  live table = data_table.table(
    @book.lines,
    line => line.player_id,
    columns(),
    default_sort: "outcome,terms.answer_by",
  )

  <title>"Offers"</title>
  <main class="flow">
    <header><hgroup><h1>"Offers"</h1><p>"Only the manager sees this screen."</p></hgroup></header>
    <Totals book={@book}/>
    <data_table.Table
      table={@table}
      label="Offers"
      empty="No offers are out. Make one from a prospect's screen."
    >
      view cell(line, field) {
        match field {
          "name" => <a class="row-link player-name" href="/players/{line.player_id}">{line.name}</a>
          "outcome" => <span class="row">
            <OutcomeBadge outcome={line.outcome}/>
            if line.is_spare { <span class="badge warning">"Not needed"</span> }
          </span>
          "terms.answer_by" => if line.terms.answer_by is some(day) { "{locale.date(day)}" }
          "terms.pay" => "{euros(line.terms.pay)}"
          else => "{@table.cell_text(line, field)}"
        }
      }
    </data_table.Table>
    if @table.page_count > 1 { <data_table.Footer table={@table}/> }
  </main>
}

view Totals(book: Book) {
  accepted = book.lines.filter(line => line.outcome is :accepted)
  out = book.lines.filter(line => line.outcome is not :accepted)
  gain = book.filled_if_accepted - book.filled

  <dl class="stats">
    <div>
      <dt>"Pay in accepted offers"</dt><dd>{euros(accepted.sum(it => Int(it.terms.pay)))}</dd>
    </div>
    <div>
      <dt>"Pay in offers that are out"</dt><dd>{euros(out.sum(it => Int(it.terms.pay)))}</dd>
    </div>
    <div><dt>"Filled now"</dt><dd>"{book.filled} of 9"</dd></div>
    <div><dt>"Filled if all accept"</dt><dd>"{book.filled_if_accepted} of 9"</dd></div>
  </dl>
  if out.size > gain {
    <p class="alert warning">
      "If all accept, {out.size.with_noun("signing", "signings")} would fill {gain.with_noun("more position", "more positions")}."
    </p>
  }
}
