// A timing, drawn as a bar and listed phase by phase.
import fields
import extra/data_table
import ../../share/streets { Signal }
import ../../share/timing { Phase, Timing }

pub fn phase_name(signal: Signal, phase: Phase) -> Text {
  match phase {
    :turn => "Left turn"
    :main => signal.main_street
    :cross => signal.cross_street
  }
}

// One cycle from left to right. A bar is `full_width` seconds wide, so that two can be compared.
pub view CycleBar(signal: Signal, timing: Timing, full_width: Int) {
  <div class="cycle-bar" style.width="{timing.cycle * 100 / full_width}%">
    for split in timing.splits() {
      <div class="phase" style.flex-grow="{split.seconds()}">
        <div class="lights">
          <span class="green" style.flex-grow="{split.green}">"{split.green}"</span>
          <span class="yellow" style.flex-grow="{split.phase.yellow}"></span>
          <span class="red" style.flex-grow="{split.phase.all_red}"></span>
        </div>
        <small>{phase_name(signal, split.phase)}</small>
      </div>
    }
  </div>
}

data PhaseRow { phase: Text, share: Int, green: Int, yellow: Int, all_red: Int, total: Int }

PhaseRow is fields.Fields

const phase_columns = [
  data_table.column("phase", "Phase", sortable: false),
  data_table.column("share", "Share (%)", sortable: false),
  data_table.column("green", "Green (s)", sortable: false),
  data_table.column("yellow", "Yellow (s)", sortable: false),
  data_table.column("all_red", "All red (s)", sortable: false),
  data_table.column("total", "Split (s)", sortable: false),
]

pub view PhaseTable(signal: Signal) {
  live rows = signal.timing.splits().map(split => PhaseRow {
    phase: phase_name(signal, split.phase),
    share: split.share,
    green: split.green,
    yellow: split.phase.yellow,
    all_red: split.phase.all_red,
    total: split.seconds(),
  })

  live table = data_table.table(@rows, row => row.phase, phase_columns)

  <data_table.Table table={@table} label="Phases"/>
}
