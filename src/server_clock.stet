// The time that the page goes by, since a device's own clock may be wrong.
import server/backend { Now }

// Await it in a task. As a live query it would be sent again after each save, which would tell a
// resident when a neighbor had made one.
export query now(now: Now) -> Moment by anyone { now }
