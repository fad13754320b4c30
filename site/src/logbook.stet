// A table of the recent runs, for closing in on the right amount of water.
import fields
import extra/data_table
import ./rules/words
import ./stars { Stars }
import ./state/runs { Logged }
import ./state/workshop

pub data Entry {
  number: Int,
  outcome: Text,
  liters: Int,
  dumped: Int,
  seconds: F64,
  francs: Int,
  stars: Int,
}

pub Entry is fields.Fields

fn entry(logged: Logged) -> Entry {
  tried = logged.tried
  Entry {
    number: logged.number,
    outcome: words.headline(tried),
    liters: tried.plan.liters,
    dumped: tried.run.last().rig.dumped,
    seconds: tried.run.last().seconds,
    francs: tried.plan.francs(workshop.site),
    stars: tried.stars.size,
  }
}

fn restore(number: Int) {
  logged = runs.made_on(workshop.chosen).first_where(it => it.number == number) else return
  workshop.adopt(logged.tried.plan)
  Window.scroll("html", 0, 0)
}

pub view Logbook() {
  live entries = runs.made_on(workshop.chosen).map(entry)
  live columns = [
    data_table.column("number", "Run"),
    data_table.column("outcome", "Outcome", sortable: false),
    data_table.column("liters", "Loaded", numeric: true),
    data_table.column("dumped", "Dumped", numeric: true),
    data_table.column("seconds", "Time", numeric: true),
    data_table.column("francs", "Cost", numeric: true),
    data_table.column("stars", "Stars"),
    data_table.actions_column("Plan", width: 96),
  ]
  live table = data_table.table(@entries, it => "{it.number}", @columns)

  <section class="logbook sheet">
    <h3>"Logbook"</h3>
    if @entries.is_empty() {
      <p class="hint">"Your runs on this mountain will be listed here."</p>
    } else {
      <data_table.Table table={@table} label="Recent runs">
        view cell(row, field) {
          match field {
            "number" => "{row.number}"
            "outcome" => "{row.outcome}"
            "liters" => "{row.liters} L"
            "dumped" => "{row.dumped} L"
            "seconds" => "{words.time(row.seconds)}"
            "francs" => "{row.francs} fr"
            "stars" => <Stars count={row.stars}/>
            else => <button
              class="small"
              aria-label="Restore run {row.number}"
              on.click={restore(row.number)}
            >
              "Restore"
            </button>
          }
        }
      </data_table.Table>
    }
  </section>
}
