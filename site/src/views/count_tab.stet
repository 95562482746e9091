// The count, written out to read through or to print.
import icons { Icon }
import extra/data_table

import ../state/counting
import ../state/playback
import ../state/studio
import ./call_rows
import ./fields { Switch }
import ./no_voice_note { NoVoiceNote }

pub view CountTab() {
  live latest = counting.latest_call(playback.now)?.at
  live columns = [
    data_table.column("time", "At", sortable: false, width: 72),
    data_table.column("words", "Say", sortable: false),
  ]
  live table = data_table.table(call_rows.rows, row => row.time, @columns, is_paged: false)

  <div class="inspector">
    <h2 class="on-paper">{studio.plan.title}</h2>
    <header class="on-screen">
      <Switch
        label="Speak while playing"
        is_on={counting.is_aloud}
        on.flip={counting.set_aloud(value)}
      />
      <button class="small" on.click={Window.print()}><Icon name={icons.printer}/>"Print"</button>
    </header>
    if counting.is_aloud { <NoVoiceNote/> }
    <data_table.Table class="count" table={@table} label="The count" cards={false}>
      view cell(row, field) {
        <span class.now={row.at == @latest}>{@table.cell_text(row, field)}</span>
      }
    </data_table.Table>
    <p class="muted">
      "The seconds are counted between calls. Left and right are the sitter's own."
    </p>
  </div>
}
