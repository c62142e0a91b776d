// Every quote that the shop has issued.
import locale
import extra/data_table { DataTable, FilterOption }
import ../../src/quotes { ListedQuote, Status }
import ./layout { Shell }
import ./status_badge { StatusBadge, status_label }
import ./wording { money }

view QuotesScreen() at "/quotes" in Shell {
  live all_quotes = await Server.quotes.list()
  live statuses = Status.all.map(it => FilterOption { value: it.name, label: status_label(it) })
  live columns = [
    data_table.column("number", "Quote"),
    data_table.column("customer", "Customer", cell_class: "wrap"),
    data_table.column("title", "Job", cell_class: "wrap"),
    data_table.column("issued_by", "Issued by", filter: true),
    data_table.column("issued_at", "Date"),
    data_table.column("status", "Status", options: @statuses),
    data_table.column("sheet_count", "Sheets"),
    data_table.column("total", "Total"),
  ]
  live table =
    data_table.table(@all_quotes, quote => "{quote.number}", @columns, default_sort: "-number")

  <title>"Quotes"</title>
  <header>
    <hgroup>
      <h1>"Quotes"</h1>
      <p>"Each keeps the layout and the price that it was issued with."</p>
    </hgroup>
  </header>
  <dl class="stats">
    <Tally label="Waiting for an answer" status={:open} all_quotes={@all_quotes}/>
    <Tally label="Accepted" status={:accepted} all_quotes={@all_quotes}/>
    <Tally label="Declined" status={:declined} all_quotes={@all_quotes}/>
  </dl>
  <DataTable
    table={@table}
    label="Quotes"
    empty="No quote has been issued yet. Open a job to issue one."
  >
    view cell(quote, field) {
      match field {
        "number" => <a class="row-link" href="/quotes/{quote.number}">"{quote.number}"</a>
        "issued_at" => "{locale.moment_date(quote.issued_at)}"
        "status" => <StatusBadge status={quote.status}/>
        "total" => "{money(quote.total)}"
        else => "{@table.cell_text(quote, field)}"
      }
    }
  </DataTable>
}

view Tally(label: Str, status: Status, all_quotes: [ListedQuote]) {
  live matching = all_quotes.filter(quote => quote.status == status)

  <div>
    <dt>{label}</dt>
    <dd>{money(@matching.sum(quote => quote.total))}</dd>
    <dd>{@matching.size.with_noun("quote", "quotes")}</dd>
  </div>
}
