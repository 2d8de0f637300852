// Shows the course's diary: every row that she has searched, with the newest first. It's the
// trainer's evidence.
import fields
import extra/data_table
import ../rules/diary { Entry }
import ../rules/tally { Tally }
import ./results { Noticed }

data LogRow { index: Int, finds: Int, misses: Int, false_alarms: Int, correct_passes: Int }
pub LogRow is fields.Fields

fn log_rows(entries: [Entry]) -> List<LogRow> {
  var rows = List<LogRow>()
  for index, entry in reverse entries {
    Tally { finds, misses, false_alarms, correct_passes } = entry.search.tally()
    rows.push(LogRow { index, finds, misses, false_alarms, correct_passes })
  }

  rows
}

fn title(entry: Entry) -> Text {
  match entry.occasion {
    :lesson => "Lesson {entry.day}"
    :inspection(_, _) => "Inspection"
    :shift(pallet) => "Pallet {pallet + 1}"
  }
}

pub view Logbook(entries: [Entry]) {
  live columns = [
    data_table.column("index", "Search", sortable: false),
    data_table.column("wags", "Cues and wag at each crate", sortable: false, has_data: false),
    data_table.column("finds", "Finds", sortable: false, numeric: true),
    data_table.column("misses", "Misses", sortable: false, numeric: true),
    data_table.column("false_alarms", "False alarms", sortable: false, numeric: true),
    data_table.column("correct_passes", "Correct passes", sortable: false, numeric: true),
  ]
  live table = data_table.table(log_rows(entries), row => "{row.index}", @columns)

  <section class="note logbook">
    <h2>"Logbook"</h2>
    <data_table.Table
      table={@table}
      label="Logbook"
      cards={false}
      empty="Each row that she searches will be written down here."
    >
      view cell(row, field) {
        entry = entries.get(row.index) else return
        match field {
          "index" => {
            "{title(entry)}"
            if entry.occasion is :inspection(suspect, _) {
              <small>" Day {entry.day}, tested {suspect.label.lower_ascii()}"</small>
            }
          }
          "wags" => <Wags entry={entry}/>
          else => "{@table.cell_text(row, field)}"
        }
      }
    </data_table.Table>
  </section>
}

view Wags(entry: Entry) {
  <div class="wags">
    for place, visit in entry.search.visits key place {
      <div class="is-{visit.outcome().name}">
        <Noticed visit={visit}/>
        <b>{visit.wag}</b>
        <span class="sr-only">{visit.outcome().label}</span>
        if visit.reward is some(reward) {
          <span class="reward">
            if reward == :treat { "Treat" } else { "No treat" }
          </span>
        }
      </div>
    }
  </div>
}
