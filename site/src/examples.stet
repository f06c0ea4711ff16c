// Tables to start from. Each of the filled ones has something for the page to find.
import ./sheet { Input, Sheet }

pub table Example  | label: Str {
  thermostat       | "Thermostat"
  safety_injection | "Reactor safety injection"
  voter            | "Two-out-of-three voter"
  watchdog         | "Watchdog with 32-bit timers"
  boiler           | "Boiler alarms, by priority"
}

pub fn Example.sheet(self) -> Sheet {
  match self {
    :thermostat => from_lines(@label, [
      "Temperature | Humidity | Mode            | Action",
      "-10..40     | 0..100   | home, away, off",
      "< 18        | -        | home            | heat",
      "19..24      | <= 70    | home            | idle",
      "19..25      | > 70     | home            | dry",
      ">= 25       | -        | home            | cool",
      "< 8         | -        | away            | heat",
      "8..30       | <= 70    | away            | idle",
      "8..30       | > 70     | away            | idle",
      "-           | -        | off             | idle",
    ])
    :safety_injection => from_lines(@label, [
      "Pressure  | Block   | Reset   | Injection",
      "0..2000   | off, on | off, on",
      "< 900     | off     | -       | inject",
      "< 900     | on      | on      | inject",
      "< 1000    | on      | -       | blocked",
      "901..999  | off     | -       | standby",
      ">= 1000   | -       | -       | standby",
    ])
    :voter => from_lines(@label, [
      "Sensor A | Sensor B | Sensor C | Plant",
      "ok, trip | ok, trip | ok, trip",
      "ok       | ok       | ok       | run",
      "ok       | ok       | trip     | run",
      "ok       | trip     | ok       | run",
      "ok       | trip     | trip     | stop",
      "trip     | ok       | ok       | run",
      "trip     | trip     | ok       | stop",
      "trip     | trip     | trip     | stop",
    ])
    :watchdog => from_lines(@label, [
      "Silence (ms)  | Uptime (ms)   | Retries | Response",
      "0..4294967295 | 0..4294967295 | 0..255",
      "-             | < 5000        | -       | wait",
      "< 250         | >= 5000       | -       | wait",
      "250..2000     | >= 5000       | <= 3    | ping",
      "250..2000     | >= 5000       | >= 3    | restart",
      "> 2000        | > 5000        | -       | restart",
    ])
    :boiler => with_first_wins(from_lines(@label, [
      "Pressure | Water  | Flame   | Action",
      "0..200   | 0..100 | out, on",
      "> 180    | -      | -       | trip",
      "-        | < 10   | -       | trip",
      "> 150    | -      | -       | warn",
      "-        | < 25   | -       | warn",
      "> 160    | < 20   | on      | vent",
      "-        | -      | out     | ignite",
      "-        | -      | -       | run",
    ]))
  }
}

pub fn with_first_wins(take typed: Sheet) -> Sheet {
  typed.policy = :first_wins
  typed
}

pub fn blank() -> Sheet {
  from_lines("Untitled table", ["Level | Switch | Outcome", "0..100 | off, on", "||"])
}

// The first line has the names, the second has each input's values, and the rest are rows.
pub fn from_lines(title: Str, lines: [Str]) -> Sheet {
  (names, values) = (fields_of(lines[0]), fields_of(lines[1]))
  count = values.size
  inputs = List.filled_by(count, at => Input { name: names[at], values: values[at] })
  var built = Sheet(title, inputs, names[count])
  for line in lines[2..] {
    texts = fields_of(line)
    built.add_row(texts[..count], texts[count])
  }

  built
}

fn fields_of(line: Str) -> List<Text> { line.split('|').list().map(field => "{field.trim()}") }
