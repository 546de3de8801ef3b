// The running time and the arrangement, with how each arrangement fares.
import icons { Icon }
import ../desk
import ../rules/fit { Trial }
import ../rules/job { Job }
import ../rules/pieces { Format }
import ../rules/reading
import ../rules/typeset { Columns }
import ./fields { TypedField }

pub view SlotBar() {
  live frames = reading.slot_of(desk.project) catch _ { 0 }

  <section class="slot-bar" aria-label="Slot and arrangement">
    <div class="slot">
      <TypedField
        place={:slot}
        label="Slot"
        typed={desk.project.slot}
        on.type={desk.type_in(value.field, it => it.slot = copy value.text)}
      >
        if @frames > 0 {
          "{@frames.with_noun("frame", "frames")} at {desk.project.rate.label} fps"
        } else {
          "Seconds or timecode"
        }
      </TypedField>
    </div>
    <div class="choices" role="group" aria-label="Format">
      for format in Format.all {
        <button
          class="plain"
          aria-pressed={desk.project.format == format}
          on.click={desk.change(it => it.format = format)}
        >
          <Icon
            name={if format is :roll { icons.chevrons_up } else { icons.gallery_horizontal_end }}
          />
          {format.label}
        </button>
      }
    </div>
    <div class="choices arrangements" role="group" aria-label="Columns">
      <button
        class="plain"
        aria-label="Automatic columns"
        aria-pressed={desk.project.columns is none}
        on.click={desk.change(it => it.columns = none)}
      >
        "Auto"
        <small>"Fewest that fit"</small>
      </button>
      for columns in 1..=3 { <ColumnChoice columns={columns}/> }
    </div>
  </section>
}

view ColumnChoice(columns: Columns) {
  live trial = fit.choose(desk.attempt?.trials else [], desk.project.format, columns)
  live label = columns.with_noun("column", "columns")

  <button
    class="plain"
    class.in-use={desk.plan is not none and desk.attempt?.chosen == @trial}
    aria-label={@label}
    aria-describedby="trial-{columns}"
    aria-pressed={desk.project.columns == columns}
    on.click={desk.change(it => it.columns = columns)}
  >
    {@label}
    <small
      id="trial-{columns}"
      class.success={@trial?.fits() == true}
      class.danger={@trial?.fits() == false}
    >
      if @trial is some(trial) and desk.attempt is some(attempt) {
        {margin(trial, attempt.job)}
      } else {
        "–"
      }
    </small>
  </button>
}

fn margin(trial: Trial, job: Job) -> Text {
  match trial.verdict {
    :fits(spare) => "{job.rate.length_text(spare)} spare"
    :too_short(extra) => "{job.rate.length_text(extra)} short"
    :too_long(excess) => "{job.rate.length_text(excess)} too long"
    :no_slot(_) => "No slot helps"
  }
}
