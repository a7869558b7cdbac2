// All that's found when her picks are set beside random ones, by each of three measures: her
// lopsidedness in each factor, her total tilt, and her lean within the slope zones.
import ./balance { Finding, habit_limit }
import ./census { Comparison }
import ./lean { Lean }
import ./tilt
import ./zones { Factor }

pub type Habits {
  pub readonly findings: List<Finding>,
  // How many of the random samples have a total tilt that's at least as large as hers.
  pub readonly as_tilted: Size,
  // Her lean within the slope zones.
  pub readonly lean: Lean,
}
  claim @findings.size == 4

pub fn Habits.new(comparison: Comparison) -> Habits {
  // Every factor is examined.
  claim every i, finding in result.findings {
    finding == balance.examine(comparison, Factor.all[i])
  }

  claim result.as_tilted == tilt.count_as_tilted(comparison)
  claim identical(result.lean, Lean(comparison))

  Habits {
    findings: Factor.all.map(factor => balance.examine(comparison, factor)),
    as_tilted: tilt.count_as_tilted(comparison),
    lean: Lean(comparison),
  }
}

// Whether her tilts add up to a habit, though no factor shows one on its own.
pub fn Habits.has_tilt_habit(self) -> Bool {
  claim result == (@as_tilted <= 10 and every finding in @findings { finding.verdict() != :habit })

  @as_tilted <= habit_limit and not @findings.any(finding => finding.verdict() == :habit)
}

// Whether her lean within the slope zones is a habit, which it is only if she shows no other.
pub fn Habits.has_lean_habit(self) -> Bool {
  claim result
    == (@lean.as_far == 0
      and @as_tilted > 10
      and every finding in @findings { finding.verdict() != :habit })

  @lean.as_far == 0 and not @has_habit_across_zones()
}

pub fn Habits.has_habit(self) -> Bool {
  claim result
    == (@lean.as_far == 0
      or @as_tilted <= 10
      or any finding in @findings { finding.verdict() == :habit })

  @has_habit_across_zones() or @has_lean_habit()
}

fn Habits.has_habit_across_zones(self) -> Bool {
  @has_tilt_habit() or @findings.any(finding => finding.verdict() == :habit)
}
