import calls { Seen }
import server/scenarios { TestClient, wait }
import ../share/wording
import ./descents
import ./main { play }
import ./my_hours
import ./samples { book, descent_on, e1, e2, hours_on, march, moved_in, n1, n2, s1, set_up_tower }

pub fn record_cleaning(sam: TestClient, strip: Strip, days_ago: Int) {
  _ = sam.send(Server.strips.set_last_cleaned(strip, Edit.of(none, march(1).plus_days(-days_ago))))
}

fn queue(sam: TestClient) -> List<StripStatus> {
  copy (sam.send(Server.strips.overview()) else never).strips
}

test "strips are listed longest-neglected first, and go last once they're signed off"
    with scenarios {
  play(() => {
    sam = set_up_tower()
    for (strip, days_ago) in [(n1, 10), (n2, 400), (e1, 10), (s1, 45)] {
      record_cleaning(sam, strip, days_ago)
    }

    expect queue(sam).map(it => it.strip) == [e2, n2, s1, n1, e1]

    book(sam, n2, 1, 14, 0)
    wait(24h)
    sam.send(Server.descents.sign_off(Seen.of(descent_on(n2, 1, 14, 0))))
    expect queue(sam).map(it => it.strip) == [e2, s1, n1, e1, n2]
    expect queue(sam).last()?.last_cleaned == march(1)
  })
}

test "a cleaning can't be recorded for tomorrow" with scenarios {
  play(() => {
    expect record_cleaning(set_up_tower(), n1, -1) fails e
      and e.message == "That day hasn't come yet."
  })
}

test "each strip's first offer fits round private hours and the other descents" with scenarios {
  play(() => {
    sam = set_up_tower()
    moved_in(sam, "ann", "501").send(Server.my_hours.reserve(hours_on(2, 7, 11)))
    book(sam, s1, 1, 14, 0)
    firsts = queue(sam).map(it => it.first_offer.map(wording.time_at) else "booked")
    expect firsts == ["08:00", "10:30", "10:30", "08:00", "booked"]
  })
}
