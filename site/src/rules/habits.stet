// All that's found when her picks are set beside random ones, in each division and across them.
import ./balance { Finding, habit_limit }
import ./census { Comparison }
import ./tilt
import ./zones { Factor }

pub type Habits {
  pub readonly findings: List<Finding>,
  // How many of the random samples have a total tilt that's at least as large as hers.
  pub readonly as_tilted: Size,
}
  claim @findings.size == 4

pub fn Habits.new(comparison: Comparison) -> Habits {
  // Every factor is examined.
  claim every i, finding in result.findings {
    finding == balance.examine(comparison, Factor.all[i])
  }

  claim result.as_tilted == tilt.count_as_tilted(comparison)

  Habits {
    findings: Factor.all.map(factor => balance.examine(comparison, factor)),
    as_tilted: tilt.count_as_tilted(comparison),
  }
}

// Whether her leans are a habit together, though none is on its own.
pub fn Habits.has_habit_of_leans(self) -> Bool {
  claim result == (@as_tilted <= 10 and every finding in @findings { finding.verdict() != :habit })

  @as_tilted <= habit_limit and not @findings.any(finding => finding.verdict() == :habit)
}

pub fn Habits.has_habit(self) -> Bool {
  claim result == (@as_tilted <= 10 or any finding in @findings { finding.verdict() == :habit })

  @has_habit_of_leans() or @findings.any(finding => finding.verdict() == :habit)
}
