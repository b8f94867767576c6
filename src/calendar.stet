// Days begin and end in the firm's own time zone, which is the setting TIME_ZONE. The rules need
// the date and can't read a setting, so the zone's offset from UTC is kept in the store.
import settings
import tzdata
import zone { Zone }
import server/backend { Tx }
import server/config
import server/jobs
import server/rules
import ./state { database, State }

pub fn firm_zone() -> Zone {
  name: Text = "{settings.text("TIME_ZONE") else "UTC"}"
  tzdata.load(name)
    else fail config.invalid("TIME_ZONE", "set it to a name such as America/Chicago")
}

pub fn save_offset(local: Zone) {
  database.change(rules.no_caller(), (db, tx) => set_offset(edit db, tx, local))
}

// Some zones change their clocks at midnight, where an old offset gives the wrong date at once.
pub fn follow_clock_changes(local: Zone) {
  jobs.every(database, "offset", 1h, (db, tx) => set_offset(edit db, tx, local))
}

fn set_offset(edit db: State, tx: Tx, local: Zone) {
  db.set_offset(1s * local.offset_at(tx.now).seconds)
}
