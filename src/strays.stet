// Some exports have a VCALENDAR for each event, which parts a change from its series. This gives
// such a stray change back to the series with its UID, in the calendars that have the same name.
import ./calendars { Calendar }
import ./events { Event }
import ./versions { replaced_instant }

// Where a series is among an export's calendars.
data Address { calendar: Size, series: Size }

data Stray { address: Address, change: Event }

// A series that has its main event, as it was before it adopted any strays.
data Home { address: Address, calendar_name: Str, main: read Event, changes: [Event] }

// A series' own change for an occurrence beats a stray one.
fn Home.can_adopt(self, change: Event) -> Bool {
  instant = replaced_instant(change, @main)
  not @changes.any(own => replaced_instant(own, @main) == instant)
}

fn homes_by_uid(all: [Calendar]) -> Map<Text, List<Home>> {
  var homes = Map<Text, List<Home>>()
  for at, calendar in all {
    for index, each in calendar.series {
      if each.main is some(main) and main.uid is some(uid) and not uid.is_empty() {
        address = Address { calendar: at, series: index }
        home = Home { address, calendar_name: calendar.name, main, changes: each.changes }
        homes.get_or_insert(uid, []).push(home)
      }
    }
  }

  homes
}

// Takes the changes out of each series that has no main event.
fn take_strays(edit all: List<Calendar>) -> List<Stray> {
  var strays = List<Stray>()
  for at, edit calendar in all {
    for index, edit each in calendar.series {
      if each.main is not none { continue }
      address = Address { calendar: at, series: index }
      strays.append(each.changes.split_off(0).map(change => Stray { address, change }))
    }
  }

  strays
}

// A change that no series adopts still has its series' attendees, so that a room that declined the
// series has declined the change too. Its size is the largest that any of them would give it.
fn with_attendees_from(homes: [Home], take change: Event) -> Event {
  first = homes.first() else return change
  for home in homes { change.headcount = change.headcount_under(home.main) }
  change.attendees = change.attendees_under(first.main)
  change
}

fn put(edit all: List<Calendar>, address: Address, take change: Event) {
  all[address.calendar].series[address.series].changes.push(change)
}

// One export's calendars, with each stray in every series that can adopt it, or else where it was.
pub fn joined(all: [Calendar]) -> List<Calendar> {
  homes = homes_by_uid(all)
  var found = copy all
  var strays = take_strays(edit found)
  for stray in take strays {
    address = stray.address
    var change = take stray.change

    // A repeat is a mere copy if the series has it anywhere in the export.
    anywhere = homes.get(change.uid else "") else []
    for home in anywhere { change.drop_copied_repeats(home.main) }

    own = anywhere.filter(home => home.calendar_name == all[address.calendar].name)
    takers = own.filter(home => home.can_adopt(change))
    for home in takers { put(edit found, home.address, change) }
    if takers.is_empty() { put(edit found, address, with_attendees_from(own, change)) }
  }

  found
}
