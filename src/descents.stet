// Booking descents.
import calls
import server/backend { Staff, Tx }
import ../share/clock
import ../share/descent { Descent }
import ./access
import ./state { State }

// `offered` is the descent that the supervisor was shown. Whatever has been saved since counts,
// since a mutation's checks and its edits are one transaction.
// allow(mass-assignment): it's only saved if it's what the planner would offer now.
export mutation book(staff: Staff, edit db: State, edit tx: Tx, offered: Descent) {
  planner = access.planner(db, staff, offered.strip, clock.minute_of(tx.now))
  if db.booked.has(offered.strip.name()) {
    fail calls.invalid("{offered.strip} already has a descent booked.")
  }

  if offered != planner.descent_at(offered.start) {
    fail calls.invalid("The tower's floors or pace have changed. Check the new times.")
  }

  if planner.obstacle(offered.start) is some(obstacle) {
    fail calls.invalid(obstacle.explanation())
  }

  db.booked.put(offered.strip.name(), offered)
}
