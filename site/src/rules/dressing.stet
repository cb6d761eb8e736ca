// The straw and iron that are laid on the steps for one descent.
import json { Json }
import ./stair { StepNumber, step_count }

// A cover lies over a step's tread, its nose and the riser below that.
pub type Cover = bare | straw | iron
pub Cover is Json

pub data Dressing { covers: [Cover; step_count] = [:bare; step_count] }
pub Dressing is Json

pub fn Dressing.on(self, step: StepNumber) -> Cover { @covers[step - 1] }
