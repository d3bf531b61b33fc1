// The family that's being worked on, and the day on which it's judged.
import locale
import time { Date }
import ./rules/declaration
import ./rules/example

fn local_today() -> Date { locale.local_date(Clock.now()) else time.date(Clock.now()) }

pub var day = local_today()
pub var family = example.desk_lamps(local_today())
pub live drafted = declaration.draft(@family, @day)
