// This is the only view that names a habit, and it always draws the zones' counts and shares too.
import fields
import extra/data_table
import ../rules/balance { Finding, Verdict, covering_size }
import ../rules/crop { Crop }
import ../rules/method { points_off }
import ../rules/zones { Factor }
import ./words

data ZoneRow { zone: Text, picked: Int, fair: F64, share: F64, sugar: Text }
ZoneRow is fields.Fields

const columns = [
  data_table.column("zone", "Zone", sortable: false),
  data_table.column("picked", "You picked", sortable: false),
  data_table.column("share", "Share of crop", sortable: false),
  data_table.column("fair", "Fair count", sortable: false),
  data_table.column("sugar", "Zone °Brix", sortable: false, numeric: true),
]

fn rows_of(finding: Finding, crop: Crop) -> List<ZoneRow> {
  finding.tallies.map(tally => ZoneRow {
    zone: tally.zone.label,
    picked: tally.picked,
    fair: finding.fair_count(tally),
    share: tally.share(),
    sugar: crop.average_in(tally.zone)?.text() else "–",
  })
}

pub view FindingCard(finding: Finding, crop: Crop) {
  live rows = rows_of(finding, crop)
  live table = data_table.table(@rows, row => row.zone, columns)
  live verdict = finding.verdict()
  live size = F64(finding.sample_size())

  <article class="finding panel {finding.factor.name}-finding {@verdict.name}">
    <header>
      <h4>{finding.factor.label}</h4>
      <span class="badge {tone(@verdict)}">
        {@verdict.label}
        if points_off(@verdict) > 0 { ", −{points_off(@verdict)}" }
      </span>
    </header>
    <div>
      <p class="evidence">{evidence(finding)}</p>
      if @verdict != :luck { <p class="advice">{advice(finding.factor)}</p> }
    </div>
    <data_table.Table table={@table} label={finding.factor.label} cards={false}>
      view cell(row, field) {
        match field {
          "zone" => <ZoneBar name={row.zone} picked={F64(row.picked) / @size} share={row.share}/>
          "picked" => <span>
            <b>"{row.picked}"</b>" ({words.percent(F64(row.picked) / @size)})"
          </span>
          "share" => "{words.percent(row.share)}"
          "fair" => "{row.fair.to_fixed(1)}"
          else => "{row.sugar}"
        }
      }
    </data_table.Table>
  </article>
}

view ZoneBar(name: Str, picked: F64, share: F64) {
  <div class="zone">
    {name}
    <div class="bar">
      <div class="picked" style.width="{picked * 100.0}%"></div>
      <div class="share" style.left="{share * 100.0}%"></div>
    </div>
  </div>
}

table tone(verdict: Verdict) -> Literal {
  :luck     => "success"
  :doubtful => "warning"
  :habit    => "danger"
}

fn evidence(finding: Finding) -> Text {
  (named, comparison) = if finding.left_out() is some(empty) {
    (empty, "left that zone out. In a tray of {covering_size} or more, that's always a habit.")
  } else {
    (finding.furthest_off(), "strayed as far from the shares.")
  }

  "A fair count {named.zone.place} is {finding.fair_count(named).to_fixed(1)}, "
    + "and you picked {named.picked} there. "
    + "{words.of_the_samples(finding.as_lopsided)} {comparison}"
}

table advice(factor: Factor) -> Str {
  :slope  => "Plan a route over the whole hill before you pick, and ration the tray along it."
  :edge   => "Each ring holds about a third of the crop, so choose rows that take you through all three."
  :height => "Decide the height before you look up. A third of the crop needs the ladder."
  :light  => "Choose a place on the vine first, and take what hangs there, in sun or in shade."
}
