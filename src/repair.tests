import random
import ./fixtures { half_hour, hanle, midnight, one_of, random_site, random_star, regulus, sirius }
import ./sky { Coordinates }
import ./visit { Visit }

// The model follows the ticket's words. It checks each list that it tries in full, with no
// forecast.
data Model { site: Site, start: Instant }

fn Model.visits(self, entries: [Entry]) -> List<Visit> {
  schedule.follow(@site, half_hour, @start, entries.map(entry => entry.target)).visits
}

fn is_good(visit: Visit) -> Bool {
  visit.exposure.seconds() == visit.target.seconds
    and visit.exposure.start <= (visit.target.start_by else half_hour.dawn)
}

fn Model.is_good_after(self, earlier: [Entry], entry: Entry) -> Bool {
  is_good(@visits(earlier + [entry])[earlier.size])
}

fn has_deadline(entry: Entry) -> Bool { entry.target.start_by is not none }

fn Model.repair(self, targets: [Target]) -> Repair {
  var entries = List<Entry>(), aside = List<Entry>()
  for row, target in targets {
    entry = Entry { row, target }
    removals = List.filled_by(if has_deadline(entry) { entries.size + 1 } else { 1 }, n => n)
    fewest = removals.first_where(
      n => not entries.last_items(n).any(has_deadline)
        and @is_good_after(entries[..entries.size - n], entry)
    )
    if fewest is some(n) {
      aside.append(entries.split_off(entries.size - n))
      entries.push(entry)
    } else {
      aside.push(entry)
    }
  }

  aside.sort_by(entry => entry.row)
  Repair { entries, set_aside: aside.map(entry => entry.row) }
}

fn random_targets(edit rng: random.Rng) -> List<Target> {
  var targets = List<Target>(), star = random_star(edit rng)
  for row in 0..rng.below(8) {
    if rng.below(3) != 0 { star = random_star(edit rng) }
    time = midnight + one_of(edit rng, [60 * rng.below(32), rng.below(1900)])
    targets.push(Target {
      name: "{row}",
      star,
      seconds: 1 + rng.below(one_of(edit rng, [60, 300, 600])),
      not_before: if rng.below(3) == 0 { time } else { none },
      start_by: if rng.below(3) == 0 { time + one_of(edit rng, [0, 60, 500]) } else { none },
    })
  }

  targets
}

test "a repair is the same as the slow model's, and passes" (seed: u64) {
  var rng = random.new(seed)
  model = Model { site: random_site(edit rng), start: midnight - 200 + rng.below(400) }
  targets = random_targets(edit rng)
  repair = plan(model.site, half_hour, model.start, targets)
  expect repair == model.repair(targets)
  expect model.visits(repair.entries).all(is_good)
}

fn row(star: Coordinates, seconds: Int, start_by: Instant? = none) -> Target {
  Target { name: "x", star, seconds, start_by }
}

fn planned(targets: [Target]) -> Repair { plan(hanle(), half_hour, midnight, targets) }

test "a row with a start_by sets aside the fewest rows that it can" {
  filler = row(regulus, 300)
  expect planned([filler, filler, filler, row(regulus, 60, midnight + 500)]).set_aside == [1, 2]
}

test "a row that can't make room sets no other aside" {
  urgent = row(sirius, 60, midnight + 400)
  expect planned([row(regulus, 400, midnight + 200), row(regulus, 60), urgent]).set_aside == [2]
  expect planned([row(regulus, 400), row(sirius, 60, midnight + 10)]).set_aside == [1]
}
