// What a resident sees of their own home.
import time { Date }
import server/backend { Now, User }
import ../share/apartment { Apartment }
import ../share/clock
import ../share/clock { Span }
import ../share/descent { Descent, Outcome }
import ../share/tower { Strip, Tower }
import ./access
import ./state { State }

// When the cradle is, or was going to be, at one of the home's windows.
pub data Visit { strip: Strip, span: Span }

pub data Change { visit: Visit, outcome: Outcome }

pub data Cleaning { strip: Strip, day: Date? }

pub data Home {
  tower: Tower,
  apartment: Apartment,
  visits: List<Visit>,
  changes: List<Change>,
  last_cleanings: List<Cleaning>,
}

// A newcomer has the number that they gave, if they've given one.
pub type Standing = supervisor | newcomer(Text?) | resident(Home)

export query standing(user: User, db: State, now: Now) -> Standing {
  if access.is_supervisor(user) { return :supervisor }
  resident = access.resident(db, user) else return :newcomer(access.own_request(db, user))
  :resident(describe(db, resident.apartment, clock.date_of(clock.minute_of(now))))
}

fn describe(db: State, home: Apartment, today: Date) -> Home {
  Home {
    tower: db.tower else panic("a tower is set up before its apartments"),
    apartment: home,
    visits: visits_to(home, db.booked.all().values()),
    changes: changes_since(db, home, today),
    last_cleanings: home.strips.map(strip => Cleaning {
      strip,
      day: db.last_cleaned.get(strip.name()),
    }),
  }
}

// Soonest first.
fn visits_to(home: Apartment, booked: [Descent]) -> List<Visit> {
  // At any minute when a descent has the cradle outside, the resident has been told to expect it.
  claim every descent in booked {
    every minute: Int {
      if descent.is_outside(home, minute) {
        any visit in result { visit.span.has(minute) }
      }
    }
  }

  passing = booked.filter(descent => home.strips.has(descent.strip))
  passing.map(descent => visit_of(descent, home)).sorted_by(visit => visit.span.start)
}

// The visits that were planned for today or later, and then moved or called off. One that has been
// booked again for the same time is left out, since the cradle is coming after all.
fn changes_since(db: State, home: Apartment, today: Date) -> List<Change> {
  db.history.all()
    .from(clock.midnight(today))
    .values()
    .filter(it => home.strips.has(it.descent.strip) and it.outcome is not :cleaned)
    .filter(it => db.booked.get(it.descent.strip.name()) != it.descent)
    .map(it => Change { visit: visit_of(it.descent, home), outcome: it.outcome })
}

fn visit_of(descent: Descent, home: Apartment) -> Visit {
  Visit { strip: descent.strip, span: descent.pass(home.floor) }
}
