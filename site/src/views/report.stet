// A table of what became of every message at every speed.
import fields
import extra/data_table
import ../account { Account, Ending }
import ../cue { Cue }
import ../message { Track }
import ../reader { Run }
import ../rules { Speed }
import ../state/playback
import ../state/work
import ../time_text { seconds }
import ./symbols { StatusLabel, TrackIcon }

// A focus move, an update or a key's echo. `echo` is that message's position in the rehearsal.
data Row { cue: Int, echo: Int? = none, at: Int, track: Track, text: Text }

Row is fields.Fields

fn account_for(row: Row, run: Run) -> Account {
  if row.echo is some(index) {
    return Account { endings: [account.message_ending(work.results, run, Size(index))] }
  }

  account.account_of(work.results, cue_of(row), run)
}

fn cue_of(row: Row) -> Cue {
  work.scenario.cue(row.cue) else panic("each row is of a cue")
}

fn has_problem(row: Row) -> Bool {
  work.results.runs.any(
    run => account_for(row, run).endings.any(ending => ending.outcome.status is not :heard | :late)
  )
}

fn report_rows(only_problems: Bool, shows_typing: Bool) -> List<Row> {
  var rows = work.results.cues.filter(cue => cue.track() != :typing).map(cue => Row {
    cue: cue.id,
    at: cue.at,
    track: cue.track(),
    text: work.results.text_of(cue),
  })

  for index, message in work.results.messages {
    if shows_typing and message.is_echo() {
      rows.push(Row {
        cue: message.cue,
        echo: index,
        at: message.at,
        track: :typing,
        text: message.text(),
      })
    }
  }

  if only_problems { rows.retain(has_problem) }
  rows.sorted_by(row => (row.at, Int(row.track)))
}

fn report_columns() -> List<data_table.Column> {
  var columns: List<data_table.Column> = [
    data_table.column("text", "Message"), data_table.column("at", "Sent at"),
  ]
  for run in work.results.runs {
    columns.push(
      data_table.column(
        run.speed.name,
        "{run.speed.words_a_minute} wpm",
        sortable: false,
        has_data: false,
      )
    )
  }

  columns.push(data_table.column("required", "Required", sortable: false, has_data: false))
  columns
}

table why_empty(only_problems: Bool, hides_echoes: Bool) -> Str {
  false | false => "There’s nothing to read aloud yet."
  false | true  => "Typing is hidden, and there’s nothing else to read aloud yet."
  true  | false => "Nothing is lost or stale."
  true  | true  => "Typing is hidden, and nothing else is lost or stale."
}

pub view Report() {
  var only_problems = false
  var shows_typing = false
  live has_echoes = work.results.messages.any(message => message.is_echo())
  live rows = report_rows(@only_problems, @shows_typing)
  live columns = report_columns()
  live table = data_table.table(@rows, row => "{row.cue} {row.echo else -1}", @columns)

  <section class="panel report" aria-label="Report">
    <div class="row">
      <h2>"What became of every message"</h2>
      <label class="end">
        <input type="checkbox" role="switch" checked={edit @shows_typing}/>"Show typing"
      </label>
      <label>
        <input type="checkbox" role="switch" checked={edit @only_problems}/>"Only lost or stale"
      </label>
    </div>
    <data_table.Table
      table={@table}
      label="Messages"
      empty={why_empty(@only_problems, @has_echoes and not @shows_typing)}
    >
      view cell(row, field) { <Cell row={row} field={field}/> }
    </data_table.Table>
    if @rows.size > 10 { <data_table.Footer table={@table}/> }
  </section>
}

view Cell(row: Row, field: Str) {
  match field {
    "text" => <span class="message track-{row.track.name}">
      <TrackIcon track={row.track}/>{row.text}
    </span>
    "at" => <span class="sent">{seconds(row.at)}</span>
    "required" => if cue_of(row).is_required {
      if work.results.passes(row.cue) {
        <span class="badge success">"Passes"</span>
      } else {
        <span class="badge danger">"Fails"</span>
      }
    }
    else => if work.results.runs.first_where(it => it.speed.name == field) is some(run) {
      <Endings told={account_for(row, run)} speed={run.speed}/>
    }
  }
}

view Endings(told: Account, speed: Speed) {
  fn show(ending: Ending) {
    playback.show_ending(ending, speed)
    Window.scroll_into_view("stage")
  }

  for position, ending in told.endings key position {
    <button class="plain ending at-{speed.name}" on.click={show(ending)}>
      if ending.focus_move is some(move) { <small>"With {move}:"</small> }
      <StatusLabel status={ending.outcome.status} text={ending.outcome.headline}/>
      <small>{ending.outcome.reason}</small>
    </button>
  }
  if told.remark is some(remark) { <p class="remark">{remark}</p> }
}
