// The family tree and the version that are on show: an opened rose's, or else the ride's.
import ./journey
import ./keeping
import ./narration
import ./rules/nave { KeptRose }
import ./rules/rose { assemble }
import ./trail

live opened: KeptRose? = if trail.screen is :opened(rose) { rose } else { none }

pub live lineage = @opened?.lineage else journey.ride.cabin.lineage
pub live roundels = assemble(@lineage)
pub live has_assembled = @opened is not none or journey.has_shown_rose

// Its rose, for as long as that's kept.
pub live kept_rose = keeping.kept.roses.first_where(rose => rose == (@opened else journey.own_rose))

// The kept rose that its opening was brought from.
pub live source = keeping.kept.source_of(@lineage)

// The version that's spelled out and sung.
pub live featured = trail.picked else @lineage.newest()

pub live tune = @lineage.versions[@featured].tune
pub live story = narration.story(@lineage, @featured, @source is not none)
