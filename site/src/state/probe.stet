// The layers under the brush, or at the paper that's pointed at in the pattern.
import ../ink/core { core_at }
import ./hand
import ./inking
import ./pointing
import ./work

live place = inking.draft?.tip().at else pointing.found?.at else hand.place

pub live samples = core_at(work.current.paper, @place, inking.draft, work.current.keeps_heart_clean)
