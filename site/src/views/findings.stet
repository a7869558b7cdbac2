// Only these views name a habit, and they always draw the zones' counts and shares too.
import fields
import extra/data_table
import ../rules/balance { Finding, Verdict, covering_size }
import ../rules/brix { Average }
import ../rules/census { Tally }
import ../rules/crop { Crop }
import ../rules/habits { Habits }
import ../rules/lean { Lean }
import ../rules/levels { Level }
import ../rules/method { points_off }
import ../rules/tilt
import ../rules/zones { Factor, Zone }
import ./words

// A pool gets no points, and has no one crop whose sugar could be shown.
pub type Subject = tray(Crop) | pool

pub view HabitCards(habits: Habits, subject: Subject) {
  <div class="pair">
    if habits.has_tilt_habit() { <TiltCard habits={habits} subject={subject}/> }
    if habits.has_lean_habit() { <LeanCard lean={habits.lean} subject={subject}/> }
    for finding in habits.findings key finding.factor {
      <FindingCard finding={finding} subject={subject}/>
    }
  </div>
}

data ZoneRow { zone: Text, picked: Int, of_sample: F64, fair: F64, share: F64, sugar: Text }
ZoneRow is fields.Fields

const columns = [
  data_table.column("zone", "Zone", sortable: false),
  data_table.column("picked", "You picked", sortable: false),
  data_table.column("share", "Share of crop", sortable: false),
  data_table.column("fair", "Fair count", sortable: false),
  data_table.column("sugar", "Zone °Brix", sortable: false, numeric: true),
]

// What a row has to know of a zone or a level.
trait CropPart {
  title(self) -> Str
  sugar_in(self, crop: Crop) -> Average?
}

Zone is CropPart {
  fn title(self) -> Str { @label }
  fn sugar_in(self, crop: Crop) -> Average? { crop.average_in(self) }
}

Level is CropPart {
  fn title(self) -> Str { @label }
  fn sugar_in(self, crop: Crop) -> Average? { crop.average_of(@fruit()) }
}

// Between them, the tallies cover her whole sample.
fn rows_of<Part: CropPart>(tallies: [Tally<Part>], subject: Subject) -> List<ZoneRow> {
  sample_size = tallies.sum(tally => tally.picked)
  tallies.map(tally => ZoneRow {
    zone: tally.part.title(),
    picked: tally.picked,
    of_sample: F64(tally.picked) / F64(sample_size),
    fair: tally.fair_count(),
    share: tally.share(sample_size),
    sugar: if subject is :tray(crop) { tally.part.sugar_in(crop)?.text() else "–" } else { "" },
  })
}

view FindingCard(finding: Finding, subject: Subject) {
  <Card
    class="finding {finding.factor.name}-finding"
    title={finding.factor.label}
    verdict={finding.verdict()}
    evidence={finding_evidence(finding, subject)}
    advice={advice_on(finding.factor)}
    rows={rows_of(finding.tallies, subject)}
    subject={subject}
  />
}

view TiltCard(habits: Habits, subject: Subject) {
  live findings = habits.findings.filter(finding => tilt.factors.has(finding.factor))

  <Card
    class="tilt-card"
    title="Your leans together"
    verdict={:habit}
    evidence={tilt_evidence(@findings, habits.as_tilted, subject)}
    advice="Before you set off, plan how many fruit to take from each end of the slope, from the edge and the interior, and from sun and shade."
    rows={@findings.flat_map(finding => rows_of(finding.tallies, subject))}
    subject={subject}
  />
}

view LeanCard(lean: Lean, subject: Subject) {
  <Card
    class="lean-card"
    title="Within the slope zones"
    verdict={:habit}
    evidence={lean_evidence(lean, subject)}
    advice="Sugar changes all the way up the hill, so spread your picks from the bottom to the top of each zone."
    rows={rows_of(lean.tallies(), subject)}
    subject={subject}
  />
}

view Card(
  title: Str,
  verdict: Verdict,
  evidence: Str,
  advice: Str,
  rows: List<ZoneRow>,
  subject: Subject,
  ...article,
) {
  <article class="panel {verdict.name}" ...>
    <header><h4>{title}</h4><Badge verdict={verdict} subject={subject}/></header>
    <div>
      <p class="evidence">{evidence}</p>
      if verdict != :luck { <p class="advice">{advice}</p> }
    </div>
    <ZoneTable label={title} rows={rows} subject={subject}/>
  </article>
}

view Badge(verdict: Verdict, subject: Subject) {
  <span class="badge {tone(verdict)}">
    {verdict.label}
    if subject is :tray(_) and points_off(verdict) > 0 { ", −{points_off(verdict)}" }
  </span>
}

view ZoneTable(label: Str, rows: List<ZoneRow>, subject: Subject) {
  live shown = columns.filter(column => subject is :tray(_) or column.field != "sugar")
  live table = data_table.table(rows, row => row.zone, @shown)

  <data_table.Table table={@table} label={label} cards={false}>
    view cell(row, field) {
      match field {
        "zone" => <ZoneBar name={row.zone} picked={row.of_sample} share={row.share}/>
        "picked" => <span>
          <b>"{row.picked}"</b>" ({words.percent(row.of_sample)})"
        </span>
        "share" => "{words.percent(row.share)}"
        "fair" => "{row.fair.to_fixed(1)}"
        else => "{row.sugar}"
      }
    }
  </data_table.Table>
}

view ZoneBar(name: Str, picked: F64, share: F64) {
  <div class="zone">
    {name}
    <div class="bar">
      <div class="picked" style.width="{picked * 100.0}%"></div>
      <div class="share" style.left="{share * 100.0}%"></div>
    </div>
  </div>
}

table tone(verdict: Verdict) -> Literal {
  :luck     => "success"
  :doubtful => "warning"
  :habit    => "danger"
}

fn of_the_random(count: Int, subject: Subject) -> Text {
  if subject is :pool { words.of_the_records(count) } else { words.of_the_samples(count) }
}

fn finding_evidence(finding: Finding, subject: Subject) -> Text {
  whole = if subject is :pool { "pool" } else { "tray" }
  (named, comparison) = if finding.left_out() is some(empty) {
    (empty, "left that zone out. In a {whole} of {covering_size} or more, that's always a habit.")
  } else {
    (finding.furthest_off(), "strayed as far from the shares.")
  }

  "A fair count {named.part.place} is {named.fair_count().to_fixed(1)}, "
    + "and you picked {named.picked} there. "
    + "{of_the_random(finding.as_lopsided, subject)} {comparison}"
}

fn tilt_evidence(findings: [Finding], as_tilted: Int, subject: Subject) -> Text {
  places = findings.filter_map(tilt.favored_end).map(zone => Text(zone.place))
  "No single lean is a habit, but together they are. You favored fruit {words.listed(places)}. "
    + "{of_the_random(as_tilted, subject)} tilted as much."
}

fn lean_evidence(lean: Lean, subject: Subject) -> Text {
  favored = lean.favored() else panic("every random sample leans as far as an even one")
  "You favored the {favored.name} vines of the slope zones, which are {words.vines_at(favored)}. "
    + "{of_the_random(lean.as_far, subject)} leaned as far."
}

table advice_on(factor: Factor) -> Str {
  :slope  => "Plan a route over the whole hill before you pick, and ration the tray along it."
  :edge   => "Each ring holds about a third of the crop, so choose rows that take you through all three."
  :height => "Decide the height before you look up. A third of the crop needs the ladder."
  :light  => "Choose a place on the vine first, and take what hangs there, in sun or in shade."
}
