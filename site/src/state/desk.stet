// The study that's open, and what follows from it.
import ../examples/examples
import ../rules/eras { survey }

pub var study = examples.beeches

pub live lands = @study.lands
pub live family = @study.family
pub live span = @study.span
pub live scale = @study.scale
pub live eras = survey(@lands, @span)
