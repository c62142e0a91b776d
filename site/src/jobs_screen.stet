// The first screen: an estimator's own jobs, or for an owner, everyone's.
import icons { Icon }
import locale
import extra/data_table { DataTable }
import ../../src/account
import ../../src/jobs { ListedJob }
import ../../src/plywood
import ./first_steps { FirstSteps }
import ./job_forms { NewJobDialog }
import ./layout { Shell }
import ./status_badge { StatusBadge }
import ./wording { money }

view JobsScreen() at "/" in Shell {
  live me = await Server.account.me()
  live all_jobs = await Server.jobs.list()
  live plywoods = await Server.plywood.list()
  live is_new_shop = @plywoods.is_empty() and @all_jobs.is_empty()
  var is_adding = false

  <title>"Jobs"</title>
  <header>
    <hgroup>
      <h1>"Jobs"</h1>
      <p>"List a job's cabinets, see the sheets that they really take, and issue a quote."</p>
    </hgroup>
    if not @is_new_shop {
      <button class="primary" on.click={@is_adding = true}>
        <Icon name={icons.plus}/>"New job"
      </button>
    }
  </header>
  if @is_new_shop {
    <FirstSteps is_owner={@me.is_owner}/>
  } else {
    <JobTable rows={@all_jobs} shows_estimators={@me.is_owner}/>
  }
  if @is_adding { <NewJobDialog on.close={@is_adding = false}/> }
}

view JobTable(rows: List<ListedJob>, shows_estimators: Bool) {
  live columns = [
    data_table.column("customer", "Customer", cell_class: "wrap"),
    data_table.column("title", "Job", cell_class: "wrap"),
    data_table.column(
      "estimator",
      "Estimator",
      filter: shows_estimators,
      hidden: not shows_estimators,
    ),
    data_table.column("changed_at", "Changed"),
    data_table.column("status", "Quote"),
    data_table.column("cabinet_count", "Cabinets"),
    data_table.column("quoted", "Quoted"),
  ]
  live table = data_table.table(rows, job => job.id, @columns, default_sort: "-changed_at")

  <DataTable table={@table} label="Jobs" empty="There are no jobs yet. Start one with New job.">
    view cell(job, field) {
      match field {
        "customer" => <a class="row-link" href="/jobs/{job.id}">{job.customer}</a>
        "changed_at" => "{locale.moment_date(job.changed_at)}"
        "status" => if job.status is some(status) {
          <StatusBadge status={status}/>
        } else {
          <span class="muted">"Not quoted"</span>
        }
        "cabinet_count" => {
          "{@table.cell_text(job, field)}"
          if job.quoted_cabinets is some(count) and count != job.cabinet_count {
            " ({count.with_commas()} quoted)"
          }
        }
        "quoted" => "{job.quoted.map(money) else "–"}"
        else => "{@table.cell_text(job, field)}"
      }
    }
  </DataTable>
}
