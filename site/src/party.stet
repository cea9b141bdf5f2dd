// The party that's being planned.
import ./example
import ./filling

pub var plan = filling.fill(example.winter_social())
pub live setup = @plan.setup
