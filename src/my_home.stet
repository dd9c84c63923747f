// What a resident sees of their own home. That includes three kinds of notice: a `MoveOut` and a
// `HomeEdit` are saved until they're dismissed, and a `VisitNotice` is worked out from the history.
import calls { Seen }
import time { Date }
import server/backend { Now, User }
import ../share/apartment { Apartment }
import ../share/clock
import ../share/clock { Span }
import ../share/descent { Descent, Outcome }
import ../share/tower { Strip, Tower }
import ./access
import ./privacy
import ./state { HomeEdit, MoveOut, State }

// When the cradle is, or was going to be, at one of the home's windows.
pub data Visit { strip: Strip, span: Span }

// A visit that was moved or called off.
pub data VisitNotice { visit: Visit, outcome: Outcome }

pub data Cleaning { strip: Strip, day: Date? }

pub data Home {
  tower: Tower,
  apartment: Apartment,
  edit_notice: HomeEdit?,
  visits: List<Visit>,
  changes: List<VisitNotice>,
  last_cleanings: List<Cleaning>,
}

// A newcomer has the number that they gave, if they've given one.
pub type Standing = supervisor | newcomer(Text?) | resident(Home)

export query standing(user: User, db: State, now: Now) -> Standing {
  spec own_home = privacy.home_of(db, user.id)
  claim succeeds
    and (result is :resident(_)) == (own_home is not none and not access.is_supervisor(user))
  claim if succeeds and result is :resident(shown) {
    shown.apartment == own_home
      and shown.edit_notice == db.home_edits.row(user.id)
      and are_the_visits(shown.visits, db, shown.apartment)
  }

  claim if succeeds and result is :resident(shown) { has_each_strip_once(shown.changes) }

  if access.is_supervisor(user) { return :supervisor }
  resident = access.resident(db, user) else return :newcomer(access.own_request(db, user))
  :resident(describe(db, resident, clock.date_of(clock.minute_of(now))))
}

fn describe(db: State, resident: access.Resident, today: Date) -> Home {
  home = resident.apartment
  Home {
    tower: db.tower else panic("a tower is set up before its apartments"),
    apartment: home,
    edit_notice: access.own_home_edit(db, resident),
    visits: visits_to(db, home),
    changes: visit_notices(db, home, today),
    last_cleanings: home.strips.map(strip => Cleaning {
      strip,
      day: db.last_cleaned.get(strip.name()),
    }),
  }
}

// One for each booked descent that passes the home, and no other, soonest first.
spec fn are_the_visits(visits: [Visit], db: State, home: Apartment) -> Bool {
  booked = db.booked.entries()
  none_is_missing = every (_, descent) in booked {
    if descent.passes(home) {
      any visit in visits { visit.is_made_by(descent, home) }
    }
  }

  none_is_invented = every visit in visits {
    any (_, descent) in booked { visit.is_made_by(descent, home) }
  }

  none_is_missing
    and none_is_invented
    and visits.size == booked.count(row => row.1.passes(home))
    and every i in 1..visits.size { visits[i - 1].span.start <= visits[i].span.start }
}

// Whether it names the descent's strip, and has just the minutes when that's outside the home.
spec fn Visit.is_made_by(self, descent: Descent, home: Apartment) -> Bool {
  opaque

  descent.passes(home)
    and @strip == descent.strip
    and every minute: Int { @span.has(minute) == descent.is_outside(home, minute) }
}

fn visits_to(db: State, home: Apartment) -> List<Visit> {
  claim are_the_visits(result, db, home)

  passing = db.booked.all().to_list().filter(row => row.1.passes(home))
  passing.map(row => visit_of(row.1, home)).sorted_by(visit => visit.span.start)
}

fn visit_of(descent: Descent, home: Apartment) -> Visit {
  claim if descent.passes(home) { result.is_made_by(descent, home) }

  Visit { strip: descent.strip, span: descent.pass(home.floor) }
}

// ## Notices of visits

spec fn has_each_strip_once(notices: [VisitNotice]) -> Bool {
  every strip: Strip { notices.count(notice => notice.visit.strip == strip) <= 1 }
}

// The visits that were planned for today or later, and then moved or called off. If one kept its
// time, or was booked again for the same time, only what last became of it counts. Of those that
// are left, each strip has just the one that was changed last.
fn visit_notices(db: State, home: Apartment, today: Date) -> List<VisitNotice> {
  claim has_each_strip_once(result)

  midnight = clock.midnight(today)
  rows = db.history.all().from(midnight).to_list().filter(row => row.1.descent.passes(home))
  oldest_first = rows.sorted_by(row => row.0.1[..]).map(((_, ended)) => VisitNotice {
    visit: visit_of(ended.descent, home),
    outcome: ended.outcome,
  })

  planned = visits_to(db, home)
  var notices = List<VisitNotice>()
  for i, it in oldest_first {
    invariant has_each_strip_once(notices)

    if it.outcome is :cleaned or it.visit.span.start < midnight { continue }
    was_booked_again =
      planned.has(it.visit) or oldest_first[i + 1..].any(later => later.visit == it.visit)

    if was_booked_again { continue }
    notices.retain(earlier => earlier.visit.strip != it.visit.strip)
    notices.push(it)
  }

  notices.sorted_by(notice => notice.visit.span.start)
}

// ## The notice of a home edit

// allow(mass-assignment): what was seen is only compared.
export mutation dismiss_home_edit(user: User, edit db: State, seen: Seen<HomeEdit>) {
  // A later change is never dismissed unseen.
  claim succeeds
    == (privacy.home_of(old db, user.id) is not none
      and ((old db).home_edits.row(user.id) is not some(saved) or saved == seen.value))
  claim if succeeds { db.home_edits.row(user.id) is none }
  claim identical(db, State { ..old db, home_edits: db.home_edits })

  notice = access.own_home_edit(db, access.check_is_resident(db, user)) else return
  seen.check_unchanged(notice)
  db.home_edits.remove(user.id)
}

// ## The notice of a move out

export query move_out_notice(user: User, db: State) -> MoveOut? {
  claim succeeds and result == db.move_outs.row(user.id)

  access.own_move_out(db, user)
}

// This only dismisses a move out. Its name is the call's address, so it stays.
// allow(mass-assignment): what was seen is only compared.
export mutation dismiss_notice(user: User, edit db: State, seen: Seen<MoveOut>) {
  // A later move out is never dismissed unseen.
  claim succeeds == ((old db).move_outs.row(user.id) is not some(saved) or saved == seen.value)
  claim if succeeds { db.move_outs.row(user.id) is none }

  notice = access.own_move_out(db, user) else return
  seen.check_unchanged(notice)
  db.move_outs.remove(user.id)
}
