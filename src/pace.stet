// How fast the game's time passes.
import error
import settings
import server/http { Request, Response }

// `hour` is how long one of the game's hours really takes.
pub data Pace { hour: Duration }

pub fn Pace.from_settings() -> Pace {
  hour = settings.duration("GAME_HOUR") else 1h
  if not (1ms <= hour <= 24h) {
    fail settings.invalid("GAME_HOUR", "it must be from 1ms to 24h")
  }

  Pace { hour }
}

pub fn Pace.hours(self, count: Int) -> Duration { @hour * count }

// Sends the refusal with a Retry-After. `error.with_retry_after` would cap that at a real day, and
// a game day can be longer.
pub fn too_soon(request: Request, refusal: error.Error, wait: Duration) -> Response {
  http.coded_errors(request, refusal).header("retry-after", "{wait.ms().ceil_div(1_000)}")
}
