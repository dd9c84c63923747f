// The proof that a time that's offered can be booked. Nothing calls this. It asks for a strip's
// week, and at once sends any plan in it, as the strip's screen would.
import calls { Seen }
import time { Date }
import server/backend { Staff, Tx }
import ../share/descent { KeptCount }
import ../share/slot { Slot }
import ../share/tower { Strip }
import ./descents
import ./proved_rules { is_filed }
import ./state { State }
import ./strips

pub fn any_offer_is_accepted(
  staff: Staff,
  edit db: State,
  edit tx: Tx,
  strip: Strip,
  from: Date?,
  kept: KeptCount,
  day: Int,
  slot: Int,
) {
  claim if is_filed(old db) { succeeds }

  week = strips.week(staff, db, tx.now, strip, from, kept: kept) catch _ { return }
  plan = week.get(day)?.slots.get(slot)?.plan else return
  prove week[day].slots.has(Slot { start: week[day].slots[slot].start, obstacle: none, plan })
  match db.booked.get(strip.name()) {
    none => descents.book(staff, edit db, edit tx, plan)
    some(booked) => descents.move(staff, edit db, edit tx, Seen.of(booked), plan, kept: kept)
  }
}
