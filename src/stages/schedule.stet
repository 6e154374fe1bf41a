// The plans of a house's stages, which have to pass three checks before anyone sees them.
import ../job { House }
import ../plan { Plan }
import ./list_check
import ./rules
import ./scrap_check
import ./stage_plan { StagePlan }
import ./staging
import ./steel_check

pub fn of(house: House, whole: Plan) -> List<StagePlan> {
  claim result.size == house.stage_count()
  claim every at, stage in result { staging.is_for(stage.plan, house, at) }
  claim rules.cuts_only_what_i_have(house, result) and rules.add_up(result, whole)
  claim rules.holds_no_scrap(house, result)

  stages = staging.split(house, whole.layouts)
  if not steel_check.passes(house, stages) { panic("a stage cuts steel that isn't there by then") }
  if not list_check.passes(stages, whole) {
    panic("the stages' lists don't add up to the whole job's")
  }

  if not scrap_check.passes(house, stages) { panic("a short end is kept, but never cut") }
  stages
}
