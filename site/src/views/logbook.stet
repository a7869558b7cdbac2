import extra/data_table
import ../rules/log { Entry }
import ../rules/method { pass_mark }
import ../screens
import ../session

const columns = [
  data_table.column("block_number", "Block"),
  data_table.column("fruit_picked", "Fruit"),
  data_table.column("score", "Method"),
  data_table.column("is_right", "Call", numeric: true),
  data_table.column("debrief", "Debrief", numeric: true, has_data: false),
]

// `open_block` is the one whose debrief this is drawn in, if any.
pub view Logbook(entries: List<Entry>, open_block: Int? = none) {
  live table = data_table.table(
    entries,
    entry => "{entry.block_number}",
    columns,
    default_sort: "-block_number",
  )
  live sound = entries.count(entry => entry.score >= pass_mark)
  live right = entries.count(entry => entry.is_right)

  <div id="logbook" class="panel stack" style.max-width="39.5rem">
    <strong>
      "{entries.size.with_noun("block", "blocks")} walked: {@sound.with_noun("sound method", "sound methods")}, {@right.with_noun("right call", "right calls")}"
    </strong>
    <data_table.Table table={@table} label="Logbook" cards={false}>
      view cell(entry, field) {
        match field {
          "score" => <span class="badge {tone(entry.score >= pass_mark)}">"{entry.score}"</span>
          "is_right" => <span class="status {tone(entry.is_right)}">{call_text(entry)}</span>
          "debrief" => <Reopen
            number={entry.block_number}
            is_open={open_block == entry.block_number}
          />
          else => "{@table.cell_text(entry, field)}"
        }
      }
    </data_table.Table>
    if @table.page_count > 1 { <data_table.Footer table={@table}/> }
  </div>
}

view Reopen(number: Int, is_open: Bool) {
  fn reopen() {
    is_own = session.called?.block_number == number
    screens.show(if is_own { :own_block } else { :earlier_debrief(number) })
  }

  if is_open {
    <span class="muted">"This one"</span>
  } else if session.kept_walk(number) is none {
    <span class="muted">"Not kept"</span>
  } else {
    <button class="small" aria-label="Open block {number}'s debrief" on.click={reopen()}>
      "Open"
    </button>
  }
}

fn call_text(entry: Entry) -> Text {
  "{entry.call.label}, {if entry.is_right { "right" } else { "wrong" }}"
}

fn tone(is_good: Bool) -> Literal {
  if is_good { "success" } else { "danger" }
}
