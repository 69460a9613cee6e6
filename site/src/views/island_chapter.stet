import ./founders_warning { FoundersWarning }
import ./island_stage { IslandStage }
import ./milestone_list { MilestoneList }
import ./roll_call { RollCall }
import ./timeline { Timeline }

pub view IslandChapter() {
  <IslandStage/>
  <Timeline/>
  <FoundersWarning/>
  <MilestoneList/>
  <RollCall/>
}
