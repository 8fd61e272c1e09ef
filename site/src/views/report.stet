// A table of what became of every message at every speed.
import fields
import extra/data_table
import ../account
import ../outcome { seconds }
import ../rehearsal { Run }
import ../state/playback
import ../state/work
import ./symbols { StatusLabel, TrackIcon }

// `index` is the message's position in the rehearsal.
data Row { index: Int, at: Int, text: Text }

Row is fields.Fields

fn has_problem(index: Size) -> Bool {
  message = work.results.messages[index]
  work.results.runs.any(
    run => outcome.status_of(message, run.fates[index]) is not :heard | :delayed
  )
}

fn report_rows(only_problems: Bool, shows_typing: Bool) -> List<Row> {
  var rows = List<Row>()
  for index, message in work.results.messages {
    if message.words.is_empty() or (message.track == :typing and not shows_typing) { continue }
    if only_problems and not has_problem(index) { continue }
    rows.push(Row { index, at: message.at, text: message.text() })
  }

  rows
}

fn report_columns() -> List<data_table.Column> {
  var columns: List<data_table.Column> = [
    data_table.column("text", "Message"), data_table.column("at", "Sent at"),
  ]
  for run in work.results.runs {
    columns.push(
      data_table.column(
        run.speed.name,
        "{run.speed.words_a_minute} wpm",
        sortable: false,
        has_data: false,
      )
    )
  }

  columns.push(data_table.column("required", "Required", sortable: false, has_data: false))
  columns
}

table why_empty(only_problems: Bool, hides_echoes: Bool) -> Str {
  false | false => "There’s nothing to read aloud yet."
  false | true  => "Typing is hidden, and there’s nothing else to read aloud yet."
  true  | false => "Nothing is lost or stale."
  true  | true  => "Typing is hidden, and nothing else is lost or stale."
}

pub view Report() {
  var only_problems = false
  var shows_typing = false
  live has_echoes =
    work.results.messages.any(message => message.track == :typing and not message.words.is_empty())
  live rows = report_rows(@only_problems, @shows_typing)
  live columns = report_columns()
  live table = data_table.table(@rows, row => "{row.index}", @columns)

  <section class="panel report" aria-label="Report">
    <div class="row">
      <h2>"What became of every message"</h2>
      <label class="end">
        <input type="checkbox" role="switch" checked={edit @shows_typing}/>"Show typing"
      </label>
      <label>
        <input type="checkbox" role="switch" checked={edit @only_problems}/>"Only lost or stale"
      </label>
    </div>
    <data_table.Table
      table={@table}
      label="Messages"
      empty={why_empty(@only_problems, @has_echoes and not @shows_typing)}
    >
      view cell(row, field) { <Cell index={Size(row.index)} field={field}/> }
    </data_table.Table>
    if @rows.size > 10 { <data_table.Footer table={@table}/> }
  </section>
}

view Cell(index: Size, field: Str) {
  message = work.results.messages.get(index) else return

  match field {
    "text" => <span class="message track-{message.track.name}">
      <TrackIcon track={message.track}/>{message.text()}
    </span>
    "at" => <span class="sent">{seconds(message.at)}</span>
    "required" => if message.is_required {
      if work.results.passes(message.cue) {
        <span class="badge success">"Passes"</span>
      } else {
        <span class="badge danger">"Fails"</span>
      }
    }
    else => if work.results.runs.first_where(it => it.speed.name == field) is some(run) {
      <Ending index={index} run={run}/>
    }
  }
}

view Ending(index: Size, run: Run) {
  fn show() {
    playback.show_ending(account.message_ending(work.results, run, index), run.speed)
    Window.scroll_into_view("stage")
  }

  ending = outcome.outcome_of(work.results.messages, index, run.fates[index])

  <button class="plain ending at-{run.speed.name}" on.click={show()}>
    <StatusLabel status={ending.status} text={ending.headline}/>
    <small>{ending.reason}</small>
  </button>
}
