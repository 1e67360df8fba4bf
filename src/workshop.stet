// Every welder and qualification in the workshop, for an inspector's first screen.
import time { Date }
import server/backend { Now, ServerZone, User }
import server/http { Request }
import server/members { Member }
import ../share/chains { Chain, Standing }
import ../share/logbook { Logbook }
import ./access { Caller }
import ./calendar
import ./logbooks
import ./state { database, State }

pub data Watched {
  id: Text,
  welder: Text,
  title: Text,
  standing: Standing,
  last_day: Date,
  has_waiting_job: Bool,
}

// `alive` counts their qualifications that are current or due soon.
pub data Welder {
  id: Text,
  name: Text,
  email: Text,
  alive: Int,
  next_lapse: Date?,
  last_job: Date?,
}

// This leaves out people who are disabled, and qualifications that are withdrawn or replaced.
pub data Workshop { today: Date, qualifications: List<Watched> = [], welders: List<Welder> = [] }

// Only the accounts say who is disabled, so this can't just take `db`. An open screen therefore
// asks for it every few seconds, and not only after a change.
export query overview(user: User, request: Request, now: Now, zone: ServerZone) -> Workshop {
  caller = access.reader(user)
  caller.check_is_inspector()
  (everyone, today) = (database.members().list().items, calendar.date_at(now, zone))
  database.read(request, db => survey(db, caller, everyone, today))
}

fn survey(db: State, caller: Caller, everyone: [Member], today: Date) -> Workshop {
  proved require caller.is_inspector
  claim result.today == today
  claim misses_nothing(result.qualifications, db, caller, everyone, today)
  claim invents_nothing(result.qualifications, db, caller, everyone, today)

  var workshop = Workshop { today }
  for done, member in everyone {
    invariant misses_nothing(workshop.qualifications, db, caller, everyone[..done], today)
    invariant invents_nothing(workshop.qualifications, db, caller, everyone, today)

    if member.disabled { continue }
    book = logbooks.logbook_of(db, caller, member.id, today)
    open = open_chains(book)
    workshop.qualifications.append(watch_list(open, book))
    prove misses_nothing(workshop.qualifications, db, caller, everyone[..done], today)
    prove watches_all_of(book, workshop.qualifications)
    workshop.welders.push(welder(book, member.name, open))
  }

  workshop.qualifications.sort_by(it => (urgency(it.standing), it.last_day))
  workshop
}

fn open_chains(book: Logbook) -> List<Chain> {
  claim every qualification in book.qualifications {
    chains.of(qualification, book).standing is :replaced | :withdrawn
      or result.has(chains.of(qualification, book))
  }

  claim every chain in result {
    book.qualifications.has(chain.qualification)
      and chain == chains.of(chain.qualification, book)
      and chain.standing is not :replaced | :withdrawn
  }

  chains.of_logbook(book).filter(chain => not chain.is_past())
}

// What can still be saved comes before what has already lapsed.
table urgency(standing: Standing) -> Int {
  :due_soon => 0
  :lapsed   => 1
  else      => 2
}

fn watch_list(open: [Chain], book: Logbook) -> List<Watched> {
  claim every chain in open {
    any row in result { shows(row, chain, book) }
  }

  claim every row in result {
    any chain in open { shows(row, chain, book) }
  }

  open.map(chain => watched(chain, book))
}

fn watched(chain: Chain, book: Logbook) -> Watched {
  Watched {
    id: chain.qualification.id,
    welder: book.welder,
    title: chain.qualification.scope.title(),
    standing: chain.standing,
    last_day: chain.last_day,
    has_waiting_job: chain.last_day_with_waiting > chain.last_day,
  }
}

fn welder(book: Logbook, email: Str, open: [Chain]) -> Welder {
  last_days = open.filter(chain => chain.standing.is_alive).map(chain => chain.last_day)
  Welder {
    id: book.welder_id,
    name: book.welder,
    email,
    alive: last_days.size,
    next_lapse: last_days.min(),
    last_job: book.jobs.first_where(job => job.status is :confirmed(_))?.work.done_on,
  }
}

// ## What the claims mean by a true list

spec fn shows(row: Watched, chain: Chain, book: Logbook) -> Bool {
  row.id == chain.qualification.id
    and row.welder == book.welder
    and row.standing == chain.standing
    and row.last_day == chain.last_day
    and row.has_waiting_job == (chain.last_day_with_waiting > chain.last_day)
}

spec fn is_from(book: Logbook, row: Watched) -> Bool {
  row.standing is not :replaced | :withdrawn and any qualification in book.qualifications {
    shows(row, chains.of(qualification, book), book)
  }
}

spec fn watches_all_of(book: Logbook, rows: [Watched]) -> Bool {
  every qualification in book.qualifications {
    chains.of(qualification, book).standing is :replaced | :withdrawn
      or any row in rows { shows(row, chains.of(qualification, book), book) }
  }
}

spec fn misses_nothing(
  rows: [Watched],
  db: State,
  caller: Caller,
  everyone: [Member],
  today: Date,
) -> Bool {
  every member in everyone {
    member.disabled or watches_all_of(logbooks.logbook_of(db, caller, member.id, today), rows)
  }
}

spec fn invents_nothing(
  rows: [Watched],
  db: State,
  caller: Caller,
  everyone: [Member],
  today: Date,
) -> Bool {
  every row in rows {
    any member in everyone {
      not member.disabled and is_from(logbooks.logbook_of(db, caller, member.id, today), row)
    }
  }
}
