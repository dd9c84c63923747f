// Describing the tower, and how its cleaners work.
import calls { Edit }
import server/backend { Now, Staff }
import ../share/clock
import ../share/clock { Minute }
import ../share/tower { Tower, can_be_landing, not_a_landing }
import ../share/wording
import ./free_times
import ./proved_rules { is_filed }
import ./state { State }
import ./tower_change

export query current(_: Staff, db: State) -> Tower? { db.tower }

// allow(mass-assignment): a supervisor sets every field of the tower.
export mutation save(_: Staff, edit db: State, now: Now, change: Edit<Tower?>) -> Tower? {
  claim every was: Tower?, given: Tower? {
    if succeeds and identical(change, Edit.of(was, given)) { db.tower == given and result == given }
  }

  claim if succeeds and db.tower is some(saved) {
    every j, landing in saved.landings {
      2 <= landing <= saved.floors and every i in 0..j { saved.landings[i] != landing }
    }
  }

  tower = change.over(db.tower) else fail calls.invalid("Describe the tower first.")
  check_landings(tower)
  check_can_be_cleaned(tower)
  check_keeps_windows(db, tower)
  check_keeps_descents(db, tower)
  check_keeps_plans(db, tower, clock.minute_of(now))
  db.tower = tower
  tower
}

fn check_landings(tower: Tower) {
  for i, landing in tower.landings {
    if not can_be_landing(landing, tower.floors) {
      fail calls.invalid(not_a_landing, field: "landings")
    }

    if tower.landings[..i].has(landing) {
      fail calls.invalid("Floor {landing} is given as a landing twice.", field: "landings")
    }
  }
}

fn check_can_be_cleaned(tower: Tower) {
  if tower.strips().is_empty() {
    fail calls.invalid("Give at least one side a strip of windows.", field: "strip_counts.north")
  }

  longest = tower.stage_tops().max_by(top => tower.stage_minutes(top)) else never
  if tower.stage_minutes(longest) > tower.workday_minutes() {
    what = if tower.landings.is_empty() { "A descent" } else { "The stage from floor {longest}" }
    needed = wording.duration(tower.stage_minutes(longest))
    fail calls.invalid("{what} takes {needed}, so the day has to be longer.", field: "work_ends")
  }
}

fn check_keeps_windows(db: State, tower: Tower) {
  if db.apartments.all().values().first_where(home => not home.is_on(tower)) is some(home) {
    fail calls.invalid("Apartment {home.number} has windows that the tower would no longer have.")
  }
}

fn check_keeps_descents(db: State, tower: Tower) {
  if db.booked.all().values().first_where(descent => not descent.covers(tower)) is some(descent) {
    fail calls.invalid(
      "The descent of {descent.strip} wouldn't fit that tower. Sign it off or call it off first."
    )
  }
}

fn check_keeps_plans(db: State, tower: Tower, now: Minute) {
  claim if succeeds and is_filed(db) and db.tower is some(was) {
    every name: Text {
      if db.booked.row(name) is some(descent) {
        every stage in descent.stages {
          stage.start <= now
            or free_times.still_fits(db, was, db, tower, stage, descent.original_start())
        }
      }
    }
  }

  was = db.tower else return
  upset = db.booked.all().values().filter_map(descent => {
    descent.stages.first_where(
      stage => tower_change.upsets(db, was, tower, stage, descent.original_start(), now)
    )
  })

  if upset.is_empty() { return }
  strips = wording.all_of(upset.sorted_by(it => it.start).map(it => it.strip.name()))
  fail calls.invalid(
    "The crew couldn't then keep to what's booked for {strips}. Call that off first."
  )
}
