// Only these views name a habit, and they always draw the zones' counts and shares too.
import fields
import extra/data_table
import ../rules/balance { Finding, Verdict, covering_size }
import ../rules/crop { Crop }
import ../rules/habits { Habits }
import ../rules/lean { Lean }
import ../rules/levels { Level }
import ../rules/method { points_off }
import ../rules/tilt
import ../rules/zones { Factor }
import ./words

// A pool gets no points, and has no one crop whose sugar could be shown.
pub type Subject = tray(Crop) | pool

pub view HabitCards(habits: Habits, subject: Subject) {
  <div class="pair">
    if habits.has_tilt_habit() { <TiltCard habits={habits} subject={subject}/> }
    if habits.has_lean_habit() { <LeanCard found={habits.lean} subject={subject}/> }
    for finding in habits.findings key finding.factor {
      <FindingCard finding={finding} subject={subject}/>
    }
  </div>
}

data ZoneRow { zone: Text, picked: Int, of_sample: F64, fair: F64, share: F64, sugar: Text }
ZoneRow is fields.Fields

const columns = [
  data_table.column("zone", "Zone", sortable: false),
  data_table.column("picked", "You picked", sortable: false),
  data_table.column("share", "Share of crop", sortable: false),
  data_table.column("fair", "Fair count", sortable: false),
  data_table.column("sugar", "Zone °Brix", sortable: false, numeric: true),
]

fn rows_of(finding: Finding, subject: Subject) -> List<ZoneRow> {
  finding.tallies.map(tally => ZoneRow {
    zone: tally.zone.label,
    picked: tally.picked,
    of_sample: F64(tally.picked) / F64(finding.sample_size()),
    fair: tally.fair_count(),
    share: finding.share(tally),
    sugar: if subject is :tray(crop) { crop.average_in(tally.zone)?.text() else "–" } else { "" },
  })
}

fn level_rows(found: Lean, subject: Subject) -> List<ZoneRow> {
  Level.all.map(level => ZoneRow {
    zone: level.label,
    picked: found.picked_at(level),
    of_sample: F64(found.picked_at(level)) / F64(found.sample_size()),
    fair: found.fair_count(level),
    share: lean.share(level),
    sugar: if subject is :tray(crop) {
      crop.average_of(level.fruit())?.text() else "–"
    } else {
      ""
    },
  })
}

view FindingCard(finding: Finding, subject: Subject) {
  live verdict = finding.verdict()

  <article class="finding panel {finding.factor.name}-finding {@verdict.name}">
    <header>
      <h4>{finding.factor.label}</h4>
      <Badge verdict={@verdict} subject={subject}/>
    </header>
    <div>
      <p class="evidence">{evidence(finding, subject)}</p>
      if @verdict != :luck { <p class="advice">{advice(finding.factor)}</p> }
    </div>
    <ZoneTable label={finding.factor.label} rows={rows_of(finding, subject)} subject={subject}/>
  </article>
}

view TiltCard(habits: Habits, subject: Subject) {
  live findings = habits.findings.filter(finding => tilt.factors.has(finding.factor))

  <article class="tilt-card panel habit">
    <header><h4>"Your leans together"</h4><Badge verdict={:habit} subject={subject}/></header>
    <div>
      <p class="evidence">{tilt_evidence(@findings, habits.as_tilted, subject)}</p>
      <p class="advice">
        "Before you set off, plan how many fruit to take from each end of the slope, from the edge and the interior, and from sun and shade."
      </p>
    </div>
    <ZoneTable
      label="Your leans together"
      rows={@findings.flat_map(finding => rows_of(finding, subject))}
      subject={subject}
    />
  </article>
}

view LeanCard(found: Lean, subject: Subject) {
  <article class="lean-card panel habit">
    <header><h4>"Within the slope zones"</h4><Badge verdict={:habit} subject={subject}/></header>
    <div>
      <p class="evidence">{lean_evidence(found, subject)}</p>
      <p class="advice">
        "Sugar changes all the way up the hill, so spread your picks from the bottom to the top of each zone."
      </p>
    </div>
    <ZoneTable label="Within the slope zones" rows={level_rows(found, subject)} subject={subject}/>
  </article>
}

view Badge(verdict: Verdict, subject: Subject) {
  <span class="badge {tone(verdict)}">
    {verdict.label}
    if subject is :tray(_) and points_off(verdict) > 0 { ", −{points_off(verdict)}" }
  </span>
}

view ZoneTable(label: Str, rows: List<ZoneRow>, subject: Subject) {
  live shown = columns.filter(column => subject is :tray(_) or column.field != "sugar")
  live table = data_table.table(rows, row => row.zone, @shown)

  <data_table.Table table={@table} label={label} cards={false}>
    view cell(row, field) {
      match field {
        "zone" => <ZoneBar name={row.zone} picked={row.of_sample} share={row.share}/>
        "picked" => <span>
          <b>"{row.picked}"</b>" ({words.percent(row.of_sample)})"
        </span>
        "share" => "{words.percent(row.share)}"
        "fair" => "{row.fair.to_fixed(1)}"
        else => "{row.sugar}"
      }
    }
  </data_table.Table>
}

view ZoneBar(name: Str, picked: F64, share: F64) {
  <div class="zone">
    {name}
    <div class="bar">
      <div class="picked" style.width="{picked * 100.0}%"></div>
      <div class="share" style.left="{share * 100.0}%"></div>
    </div>
  </div>
}

table tone(verdict: Verdict) -> Literal {
  :luck     => "success"
  :doubtful => "warning"
  :habit    => "danger"
}

fn of_the_random(count: Int, subject: Subject) -> Text {
  if subject is :pool { words.of_the_records(count) } else { words.of_the_samples(count) }
}

fn evidence(finding: Finding, subject: Subject) -> Text {
  whole = if subject is :pool { "pool" } else { "tray" }
  (named, comparison) = if finding.left_out() is some(empty) {
    (empty, "left that zone out. In a {whole} of {covering_size} or more, that's always a habit.")
  } else {
    (finding.furthest_off(), "strayed as far from the shares.")
  }

  "A fair count {named.zone.place} is {named.fair_count().to_fixed(1)}, "
    + "and you picked {named.picked} there. "
    + "{of_the_random(finding.as_lopsided, subject)} {comparison}"
}

fn tilt_evidence(findings: [Finding], as_tilted: Int, subject: Subject) -> Text {
  places = findings.filter_map(tilt.favored_end).map(zone => Text(zone.place))
  "No single lean is a habit, but together they are. You favored fruit {words.listed(places)}. "
    + "{of_the_random(as_tilted, subject)} tilted as much."
}

fn lean_evidence(found: Lean, subject: Subject) -> Text {
  favored = found.favored() else panic("every random sample leans as far as an even one")
  "You favored the {favored.name} vines of the slope zones, which are {words.vines_at(favored)}. "
    + "{of_the_random(found.as_far, subject)} leaned as far."
}

table advice(factor: Factor) -> Str {
  :slope  => "Plan a route over the whole hill before you pick, and ration the tray along it."
  :edge   => "Each ring holds about a third of the crop, so choose rows that take you through all three."
  :height => "Decide the height before you look up. A third of the crop needs the ladder."
  :light  => "Choose a place on the vine first, and take what hangs there, in sun or in shade."
}
