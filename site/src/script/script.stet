// Everything that can happen in the kitchen. Scenes are dealt in any order, so none of them may
// mention another, or a day of the week.
import ../rules/kitchen { Slight }
import ./bench
import ./credit
import ./hours
import ./respect

pub const slights: List<Slight> = credit.slights + bench.slights + hours.slights + respect.slights
