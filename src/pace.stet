// How fast the game's time passes.
import settings

// `hour` is how long one of the game's hours really takes.
pub data Pace { hour: Duration }

pub fn Pace.from_settings() -> Pace {
  hour = settings.duration("GAME_HOUR") else 1h
  if not (1ms <= hour <= 24h) {
    fail settings.invalid("GAME_HOUR", "it must be from 1ms to 24h")
  }

  Pace { hour }
}

pub fn Pace.hours(self, count: Int) -> Duration { @hour * count }
