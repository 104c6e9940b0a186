// Dates are those on the shore, which TIME_ZONE names.
import settings
import time { Date }
import tzdata
import zone { Zone }

pub fn zone_from_settings() -> Zone {
  name = settings.text("TIME_ZONE") else return Zone.new_utc()
  tzdata.load(name) else fail settings.invalid("TIME_ZONE", "isn't a name such as Europe/Dublin")
}

pub fn today() -> Date { settings.Given<Zone>.get().to_local(Clock.now()).date }
