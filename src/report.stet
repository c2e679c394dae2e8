// Writes a night's schedule for an astronomer to read.
import printf
import time
import unicode
import ./angles
import ./delays { Delay }
import ./findings
import ./night { Night }
import ./schedule { Schedule }
import ./site { Site }
import ./visit { Visit }

pub fn write(
  site: Site,
  date: time.Date,
  night: Night,
  schedule: Schedule,
  delays: Map<Int, Delay>,
) -> Text {
  var sections: List<Text> = [heading(site, date, night), timetable(night, schedule, delays)]
  for index, visit in schedule.visits {
    var sentences = findings.describe(site, night, visit)
    if delays.get(index) is some(delay) {
      last_turn = label(schedule, delay.last_turn)
      if findings.cost_of_delay(night, visit, delay, last_turn) is some(cost) {
        sentences.push(cost)
      }
    }

    if sentences.is_empty() { continue }
    sections.push("{label(schedule, index)}\n  {sentences.join("\n  ")}\n")
  }

  sections.push(summary(night, schedule))
  sections.join("\n")
}

fn label(schedule: Schedule, index: Int) -> Text {
  "#{index + 1} {printf.replace_control_chars(schedule.visits[index].target.name)}"
}

fn heading(site: Site, date: time.Date, night: Night) -> Text {
  minutes = night.utc_offset.abs() / 60
  sign = if night.utc_offset < 0 { "-" } else { "+" }
  zone = "UTC{sign}{(minutes / 60).zero_pad(2)}:{(minutes % 60).zero_pad(2)}"
  "{printf.replace_control_chars(site.name)}, the night of {date}\n"
    + "Dark from {night.clock(night.dusk)} to {night.clock(night.dawn)} ({zone})\n"
}

table Column | title: Str | alignment: unicode.Align {
  number     | "#"        | :right
  target     | "Target"   | :left
  wait       | "Wait"     | :right
  turn       | "Turn"     | :right
  start      | "Start"    | :right
  delay      | "Delay"    | :right
  exposed    | "Exposed"  | :right
  azimuth    | "Az"       | :right
  altitude   | "Alt"      | :right
  cable      | "Cable"    | :right
  outcome    | "Result"   | :left
}

fn timetable(night: Night, schedule: Schedule, delays: Map<Int, Delay>) -> Text {
  var rows: List<List<Text>> = [Column.all.map(column => "{column.title}")]
  for index, visit in schedule.visits {
    rows.push(Column.all.map(column => cell(column, night, index, visit, delays.get(index))))
  }

  unicode.format_table(rows, Column.all.map(column => column.alignment))
}

fn cell(column: Column, night: Night, index: Int, visit: Visit, delay: Delay?) -> Text {
  match column {
    :start | :delay | :azimuth | :altitude if visit.is_skipped() => "-"
    :number => "{index + 1}"
    :target => visit.target.name
    :wait => "{visit.wait_seconds}"
    :turn => "{visit.turn_seconds}"
    :start => night.clock(visit.exposure.start)
    :delay => if delay is some(sooner) { "{visit.exposure.start - sooner.start}" } else { "0" }
    :exposed => "{visit.exposure.seconds()}"
    :azimuth => angles.text(visit.exposure.path[0].azimuth())
    :altitude => angles.text(visit.exposure.path[0].altitude)
    :cable => angles.text(visit.end().pointing.winding)
    :outcome => outcome(visit)
  }
}

fn outcome(visit: Visit) -> Text {
  if visit.is_skipped() { return "BLOCKED" }

  var words = List<Text>()
  if visit.is_interrupted() { words.push("INTERRUPTED") }
  if visit.seconds_late() > 0 { words.push("LATE") }
  if words.is_empty() { words.push("ok") }
  if visit.unwinds() { words.push("unwinds") }
  words.join(", ")
}

fn summary(night: Night, schedule: Schedule) -> Text {
  totals = schedule.totals()
  complete = schedule.visits.count(visit => visit.exposure.stop is none)
  interrupted = schedule.visits.count(visit => visit.is_interrupted())
  blocked = schedule.visits.count(visit => visit.is_skipped())
  late = schedule.visits.count(visit => visit.seconds_late() > 0)

  "From {night.clock(schedule.start.at)} to {night.clock(schedule.end.at)}, "
    + "with {night.dawn - schedule.end.at} s left before dawn\n"
    + "{totals.exposing} s exposing + {totals.turning} s turning + {totals.waiting} s waiting "
    + "= {totals.elapsed} s elapsed\n"
    + "{complete} complete, {interrupted} interrupted, {blocked} blocked; {late} late\n"
}
