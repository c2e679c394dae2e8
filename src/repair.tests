import random
import ./fixtures {
  dubhe, half_hour, hamal, hanle, midnight, one_of, random_site, random_star, regulus, sirius,
  target_of,
}
import ./sky { Coordinates }
import ./visit { Visit }

// The model follows the four steps under "Repairing a list" in README.md. It checks each list that
// it tries in full, with no forecast, and must share no code with the search.
data Model { site: Site, start: Instant }

fn Model.visits(self, entries: [Entry]) -> List<Visit> {
  schedule.follow(@site, half_hour, @start, entries.map(entry => entry.target)).visits
}

fn is_good(visit: Visit) -> Bool {
  visit.exposure.seconds() == visit.target.seconds
    and visit.exposure.start <= (visit.target.start_by else half_hour.dawn)
}

fn Model.is_good_after(self, earlier: [Entry], entry: Entry) -> Bool {
  is_good(@visits(earlier + [entry])[earlier.size])
}

fn has_deadline(entry: Entry) -> Bool { entry.target.start_by is not none }

fn is_in_series(targets: [Target], row: Int) -> Bool {
  timed_rows =
    targets.count(other => other.not_before is not none and other.star == targets[row].star)
  targets[row].not_before is not none and timed_rows >= 2
}

fn Model.repair(self, targets: [Target]) -> Repair {
  var entries = List<Entry>(), aside = List<Entry>()
  for row, target in targets {
    entry = Entry { row, target }
    removals = List.filled_by(if has_deadline(entry) { entries.size + 1 } else { 1 }, n => n)
    fewest = removals.first_where(
      n => not entries.last_items(n).any(has_deadline)
        and @is_good_after(entries[..entries.size - n], entry)
    )
    if fewest is some(n) {
      aside.append(entries.split_off(entries.size - n))
      entries.push(entry)
    } else {
      aside.push(entry)
    }
  }

  aside.sort_by(entry => entry.row)
  for entry in aside.filter(has_deadline) + aside.filter(entry => not has_deadline(entry)) {
    entries = @put_back(targets, entries, entry, 30_000)
      else @put_back(targets, entries, entry, -90_000)
      else @put_in_gap(targets, entries, entry, 30_000)
      else @put_in_gap(targets, entries, entry, -90_000)
      else entries
  }

  Repair { entries, set_aside: aside.map(entry => entry.row) }
}

// The row with each later whole minute as its `not_before`, up to `last`.
fn held_back(entry: Entry, last: Instant) -> List<Entry> {
  var versions = List<Entry>()
  for at in midnight - 300..=last by 60 {
    if entry.target.not_before is some(had) and at <= had { continue }
    versions.push(Entry { ..entry, target: Target { ..entry.target, not_before: at } })
  }

  versions
}

fn Model.is_good_above(self, earlier: [Entry], entry: Entry, lowest: Int) -> Bool {
  visit = @visits(earlier + [entry])[earlier.size]
  is_good(visit) and visit.exposure.path.all(pointing => pointing.altitude >= lowest)
}

fn Model.put_back(
  self,
  targets: [Target],
  entries: [Entry],
  entry: Entry,
  lowest: Int,
) -> List<Entry>? {
  versions = [entry] + held_back(entry, half_hour.dawn)
  for place in reverse 0..entries.size + 1 {
    version = versions.first_where(version => @is_good_above(entries[..place], version, lowest))
      else continue
    if @with_row(targets, entries, place, version) is some(tried) { return tried }
  }

  none
}

fn Model.put_in_gap(
  self,
  targets: [Target],
  entries: [Entry],
  entry: Entry,
  lowest: Int,
) -> List<Entry>? {
  for place, next in reverse @visits(entries) {
    for version in held_back(entry, next.exposure.start - entry.target.seconds) {
      if not @is_good_above(entries[..place], version, lowest) { continue }
      if @with_row(targets, entries, place, version) is some(tried) { return tried }
    }
  }

  none
}

// The list with this row at `place`, unless a row isn't good there or one in a series starts later.
fn Model.with_row(
  self,
  targets: [Target],
  entries: [Entry],
  place: Int,
  entry: Entry,
) -> List<Entry>? {
  tried = entries[..place] + [entry] + entries[place..]
  visits = @visits(tried)
  if not visits.all(is_good) { return none }
  for i, was in @visits(entries) {
    now = visits[if i < place { i } else { i + 1 }]
    if is_in_series(targets, entries[i].row) and now.exposure.start > was.exposure.start {
      return none
    }
  }

  tried
}

fn random_targets(edit rng: random.Rng) -> List<Target> {
  var targets = List<Target>(), star = random_star(edit rng)
  for row in 0..rng.below(8) {
    if rng.below(3) != 0 { star = random_star(edit rng) }
    time = midnight + one_of(edit rng, [60 * rng.below(32), rng.below(1900)])
    targets.push(Target {
      name: "{row}",
      star,
      seconds: 1 + rng.below(one_of(edit rng, [60, 300, 600])),
      not_before: if rng.below(3) == 0 { time } else { none },
      start_by: if rng.below(3) == 0 { time + one_of(edit rng, [0, 60, 500]) } else { none },
    })
  }

  targets
}

test "a repair is the same as the slow model's, and passes" (seed: u64) {
  var rng = random.new(seed)
  model = Model { site: random_site(edit rng), start: midnight - 200 + rng.below(400) }
  targets = random_targets(edit rng)
  repair = plan(model.site, half_hour, model.start, targets)
  expect repair == model.repair(targets)
  expect model.visits(repair.entries).all(is_good)
}

// A row that was set aside, and the new list just before and just after it had its turn.
data Turn { row: Int, before: List<Entry>, after: List<Entry> }

// A turn only adds its own row, so the turns can be undone from the last to the first.
fn turns_of(repair: Repair, targets: [Target]) -> List<Turn> {
  var turns = List<Turn>(), after = copy repair.entries
  for row in reverse repair.set_aside.sorted_by(row => targets[row].start_by is none) {
    before = after.filter(entry => entry.row != row)
    turns.push(Turn { row, before, after })
    after = before
  }

  turns
}

// Timed rows of a few stars, with pauses, until nearly dawn. Later rows have to go among them.
fn random_timed_rows(edit rng: random.Rng) -> List<Target> {
  stars = [regulus, regulus, random_star(edit rng), random_star(edit rng)]
  var targets = List<Target>()
  for at in midnight + rng.below(400)..half_hour.dawn by 200 + rng.below(300) {
    star = one_of(edit rng, stars)
    targets.push(Target { name: "timed", star, seconds: 1 + rng.below(60), not_before: at })
  }

  targets
}

test "putting a row back never makes another row of a series start later" (seed: u64) {
  var rng = random.new(seed)
  model = Model { site: random_site(edit rng), start: midnight - 200 + rng.below(400) }
  targets = random_timed_rows(edit rng) + random_targets(edit rng)
  for turn in turns_of(plan(model.site, half_hour, model.start, targets), targets) {
    place = turn.after.find_where(entry => entry.row == turn.row) else continue
    var others = model.visits(turn.after)
    others.remove(place)
    for i, was in model.visits(turn.before) {
      if is_in_series(targets, turn.before[i].row) {
        expect others[i].exposure.start <= was.exposure.start
      }
    }
  }
}

// The telescope idles, and then has rows with little time to spare until dawn. It's parked about
// opposite the last row's star, so when that row starts decides which way the cables are wound.
fn random_idle_night(edit rng: random.Rng) -> (Model, List<Target>) {
  star = one_of(edit rng, [sirius, rising, rising, hamal])
  var model = Model { site: hanle(), start: midnight }
  azimuth = sky.star_direction(model.site.place, star, midnight + rng.below(1000)).azimuth
  model.site.mount.parked.winding = azimuth - 180_000
  model.site.mount.azimuth.speed = 3000

  var rows: List<Target> = [
    timed_row(one_of(edit rng, [sirius, regulus]), 600 + rng.below(700)),
    target_of(random_star(edit rng), 60),
    timed_row(dubhe, 1740),
  ]
  for i, visit in schedule.follow(model.site, half_hour, midnight, rows).visits {
    rows[i].start_by = visit.exposure.start + rng.below(10)
  }

  (model, rows + [target_of(star, 300 + rng.below(200))])
}

test "no row is left out that some minute of idle time would serve" {
  var rng = random.new(u64(each(0..60)))
  (model, targets) = random_idle_night(edit rng)
  repair = plan(model.site, half_hour, model.start, targets)
  expect repair == model.repair(targets)
  for turn in turns_of(repair, targets).filter(turn => turn.after == turn.before) {
    left_out = Entry { row: turn.row, target: targets[turn.row] }
    expect model.put_in_gap(targets, turn.before, left_out, -90_000) is none
  }
}

fn planned(targets: [Target]) -> Repair { plan(hanle(), half_hour, midnight, targets) }

test "a row with a start_by sets aside the fewest rows that it can" {
  filler = target_of(regulus, 300)
  urgent = target_of(regulus, 60, start_by: midnight + 500)
  expect planned([filler, filler, filler, urgent]).set_aside == [1, 2]
}

test "a row that can't make room sets no other aside" {
  first = target_of(regulus, 400, start_by: midnight + 200)
  urgent = target_of(sirius, 60, start_by: midnight + 400)
  expect planned([first, target_of(regulus, 60), urgent]).set_aside == [2]

  too_urgent = target_of(sirius, 60, start_by: midnight + 10)
  expect planned([target_of(regulus, 400), too_urgent]).set_aside == [1]
}

fn order_of(repair: Repair) -> List<Int> { repair.entries.map(entry => entry.row) }

test "a row with a start_by is put back before one without" {
  timed = target_of(regulus, 600, not_before: midnight + 1000, start_by: midnight + 1000)
  targets = [timed, target_of(regulus, 700), target_of(regulus, 700, start_by: midnight + 200)]
  expect order_of(planned(targets)) == [2, 0]
}

fn timed_row(star: Coordinates, seconds_after_midnight: Int) -> Target {
  target_of(star, 60, not_before: midnight + seconds_after_midnight)
}

test "a series takes two rows of the old list with one star, each with its own not_before" {
  // The long row only fits at the front, where it makes the first row start later.
  rows: List<Target> = [timed_row(regulus, 800), timed_row(sirius, 1700), target_of(regulus, 1000)]
  expect order_of(planned(rows)) == [2, 0, 1]

  // The second row of a series counts even if it's left out.
  expect order_of(planned(rows + [timed_row(regulus, 5000)])) == [0, 1]
}

test "a series row may not start even a second later" {
  series: List<Target> = [timed_row(regulus, 1000), timed_row(regulus, 1700)]
  filler = timed_row(regulus, 200)
  expect order_of(planned(series + [Target { ..filler, seconds: 800 }])) == [2, 0, 1]
  expect order_of(planned(series + [Target { ..filler, seconds: 801 }])) == [0, 1]
}

test "a series row may start sooner" {
  // From the west, the mount comes to Sirius on the other lap, and needn't unwind for Hamal.
  var site = hanle()
  site.mount.parked.winding = 10_000
  last = Target { ..timed_row(hamal, 0), seconds: 400 }
  targets = [timed_row(sirius, 900), timed_row(hamal, 0), last, target_of(hamal, 500)]
  repair = plan(site, half_hour, midnight, targets)
  expect order_of(repair) == [3, 0, 1, 2]
}

test "a minute of idle time is only tried if the exposure would end by the next row's start" {
  // Hamal is only on time if the mount has gone counterclockwise, as it does from 00:05 on.
  var site = hanle()

  // The second stays below 30 degrees.
  star = each(sirius, Coordinates { ..sirius, declination: -35.0 })
  site.mount.parked.winding = sky.star_direction(site.place, star, midnight + 270).azimuth - 180_000
  rows: List<Target> = [timed_row(star, 900), target_of(hamal, 600, start_by: midnight + 1100)]

  fits = plan(site, half_hour, midnight, rows + [target_of(star, 600)])
  expect order_of(fits) == [2, 0, 1] and fits.entries[0].target.not_before == midnight + 300
  too_long = target_of(star, each(601, Int.max_value()))
  expect order_of(plan(site, half_hour, midnight, rows + [too_long])) == [0, 1]
}

// It's at 30 degrees some minutes after midnight.
const rising = Coordinates { right_ascension: 171.0, declination: 15.0 }

fn altitude_of_rising(at: Instant) -> Int { sky.star_direction(hanle().place, rising, at).altitude }

test "a row that's put back waits for the first minute at 30 degrees, if it has time to" {
  last = target_of(regulus, 60, not_before: half_hour.dawn - 60)
  held =
    planned([last, target_of(rising, 60)]).entries[0].target.not_before else panic("it has to wait")
  expect (held - midnight) % 60 == 0
  expect altitude_of_rising(held - 60) < 30_000 <= altitude_of_rising(held)

  expect planned([last, target_of(rising, 1400)]).entries[0].target == target_of(rising, 1400)
}

test "a list that passes is left as it is, even if its stars are low" {
  targets = [target_of(rising, 60), target_of(sirius, 60)]
  expect altitude_of_rising(midnight + 200) < 30_000
  expect planned(targets).entries.map(entry => entry.target) == targets
  expect planned(targets).set_aside.is_empty()
  expect planned([]) == Repair { entries: [], set_aside: [] }
}
