// Plans and stages that are made by hand, for the tests of the checks.
import ../job_file
import ../plan { Plan }
import ../planner
import ./stage_plan { StagePlan }

pub fn plan_of(text: Str) -> Plan { planner.find_plan(job_file.parse(text).job, 0, none).plan }

// Each text is a job with one stock line, which cuts one bar.
pub fn stages_of(texts: [Str]) -> List<StagePlan> {
  texts.map(text => StagePlan { plan: plan_of(text), listed_lines: 1, kept_ends: [0], to_keep: [] })
}
