// How lengths and echoes are put into words.
import ./rules/echoes { Echo }

pub fn meters(centimeters: Int) -> Text { "{(F64(centimeters) / 100.0).to_fixed(1)} m" }

pub fn describe(echo: Echo) -> Text {
  direction = match echo.side {
    0 => "straight ahead or behind"
    -90..=-1 => "{-echo.side}° to the left"
    else => "{echo.side}° to the right"
  }

  "{meters(echo.distance)}, {direction}"
}
