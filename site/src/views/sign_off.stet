// Whether she's fit to sample alone.
import ../rules/habits { Habits }
import ../rules/record { Record, Unmet, enough_sound, pool_size }
import ../screens
import ./words

// This names any habit, so it belongs only above the pool's cards.
pub view SignOffCard(record: Record) {
  <section id="sign-off" class="panel" class.good={record.is_signed_off()}>
    <h3>{standing(record)}</h3>
    if record.is_signed_off() {
      <p>"This is worked out afresh after each call, so you can lose it."</p>
    } else {
      <ul class="unmet">
        for unmet in record.unmet() { <li>{reason(unmet, record)}</li> }
      </ul>
    }
    if not record.walks.is_empty() {
      <ul class="walks" aria-label="Your pooled walks, scored by today's rules">
        for i, walk in record.walks key i {
          is_sound = walk.method.is_sound()
          <li class="badge" class.success={is_sound} class.danger={not is_sound}>
            "Block {walk.block_number}: {walk.method.score()}, {if is_sound { "sound" } else { "not sound" }}"
          </li>
        }
      </ul>
    }
    <p class="muted">{rule}</p>
  </section>
}

pub view SignOffLine(record: Record) {
  <div id="sign-off" class="panel line" class.good={record.is_signed_off()}>
    <strong>{standing(record)}</strong>
    <button on.click={screens.show(:record)}>"See your record"</button>
  </div>
}

pub const rule =
  "You're signed off when at least {enough_sound} of your latest {pool_size} kept walks "
    + "are sound by today's rules, the latest is sound, and together they show no habit. "
    + "Doubtful doesn't stop you, and neither sugar nor your calls count."

fn standing(record: Record) -> Text {
  if record.is_signed_off() {
    "You're signed off to sample alone."
  } else {
    "You aren't signed off."
  }
}

fn reason(unmet: Unmet, record: Record) -> Text {
  (walks, sound) = (record.walks.size, record.sound_count())
  match unmet {
    :too_few_walks => "You need {pool_size} kept walks, and you have {walks}."
    :too_few_sound => "You need {enough_sound} sound walks out of {pool_size}, and {walks - sound} of yours aren't sound."
    :latest_not_sound =>
      "Your latest walk, on block {record.walks[walks - 1].block_number}, isn't sound."
    :habit => {
      habits = record.habits else panic("a habit is found only in a pool")
      "Your pooled walks show a habit, in {names_of(habits)}. The counts and shares are below."
    }
  }
}

fn names_of(habits: Habits) -> Text {
  if habits.has_tilt_habit() { return "your leans together" }
  if habits.has_lean_habit() { return "your lean within the slope zones" }
  found = habits.findings.filter(finding => finding.verdict() == :habit)
  words.listed(found.map(finding => finding.factor.label.lower_ascii()))
}
