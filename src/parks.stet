// The parks, as a member reads them.
import server/backend { User }
import ../share/equipment { Equipment }
import ../share/history { history_step }
import ./access
import ./account
import ./facts { is_equipped }
import ./guide { MoveDetails }
import ./park { Park, ParkChange, ParkDetails, Report }
import ./setups
import ./state { State }

pub data ShownReport { key id: Text, author: Text, at: Moment, change: ParkChange }

// `last_check` is the newest report that says anything about the equipment.
pub data ShownPark {
  key id: Text,
  details: ParkDetails,
  equipment: List<Equipment>,
  last_check: ShownReport?,
}

pub data ParkLink { key id: Text, name: Text }

pub data History { reports: List<ShownReport>, has_older: Bool }

// They're in order of name.
export query list(_user: User, db: State) -> List<ShownPark> {
  db.parks.all_by(it => it.alphabetical).map(row => shown_park(db, row.key(), row.value()))
}

export query one(_user: User, db: State, id: Text) -> ShownPark {
  shown_park(db, id, access.park(db, id))
}

// The latest `count` changes, newest first.
export query history(_user: User, db: State, id: Text, count: Size = history_step) -> History {
  claim succeeds and result.has_older == (count < db.reports.count_in(:under(id)))

  // Once it says that there's nothing older, it has left out no change.
  claim if succeeds and not result.has_older {
    every report_id: Text {
      if db.reports.row((id, report_id)) is some(saved) {
        any shown in result.reports {
          shown.id == report_id and shown.at == saved.at and shown.change == saved.change
        }
      }
    }
  }

  History {
    reports: latest_reports(db, id, count).map(((key, saved)) => shown_report(db, key.1, saved)),
    has_older: db.reports.count_under(id) > count,
  }
}

pub fn latest_reports(db: State, park_id: Str, count: Size) -> List<((Text, Text), Report)> {
  db.reports.all().under(park_id).reversed().limit(count).to_list()
}

// These are just the listed parks that have all of one of the move's setups.
pub spec fn are_all_equipped_for(found: [ParkLink], db: State, move_id: Text) -> Bool {
  every id: Text {
    (any link in found { link.id == id })
      == (db.parks.row(id) is some(place) and is_equipped(db, place, move_id))
  }
}

pub fn with_everything(db: State, details: MoveDetails) -> List<ParkLink> {
  claim every move_id: Text {
    if db.moves.row(move_id) is some(move) and identical(move.details, details) {
      are_all_equipped_for(result, db, move_id)
    }
  }

  by_name = db.parks.all_by(it => it.alphabetical).to_list()
  by_name
    .filter(((_, saved)) => setups.any_fits(details, saved.equipment))
    .map(((id, saved)) => ParkLink { id, name: saved.details.name })
}

pub fn shown_park(db: State, id: Str, saved: Park) -> ShownPark {
  ShownPark {
    id,
    details: saved.details,
    equipment: saved.equipment,
    last_check: last_check(db, id),
  }
}

fn last_check(db: State, park_id: Str) -> ShownReport? {
  for row in db.reports.all().under(park_id).reversed() {
    if row.value().change is :added | :found(_) | :lost(_) | :confirmed {
      return shown_report(db, row.key().1, row.value())
    }
  }

  none
}

fn shown_report(db: State, id: Str, saved: Report) -> ShownReport {
  ShownReport {
    id,
    author: account.name_of(db, saved.author_id),
    at: saved.at,
    change: saved.change,
  }
}
