// What an inspector does with the paper records of other people's qualifications.
import calls
import time { Date }
import server/backend { ServerZone, Tx }
import server/private_rows { Private }
import ../share/paper
import ../share/welds { Reason, Source }
import ./access
import ./as_saved
import ./calendar
import ./state { Paper, Qualification, Remark, State, StruckPaper }

// `id` is the qualification's.
export mutation add(
  edit db: State,
  edit tx: Tx,
  zone: ServerZone,
  id: Text,
  source: Source,
  dates: List<Date>,
) {
  claim succeeds
    == (calendar.is_real(zone, tx.now)
      and open_to(tx, old db, id) is some(was)
      and was.paper is none
      and paper.are_fair(dates, was.tested_on, was.entered.on))
  claim if succeeds {
    open_to(tx, old db, id) is some(was)
      and open_to(tx, db, id) is some(saved)
      and saved.paper is some(added)
      and is_same_but_for_paper(saved, was)
      and identical(saved.struck_papers, was.struck_papers)
      and (added.source, added.signed) == (source, as_saved.signed_today(tx, zone))
  }

  claim if succeeds {
    open_to(tx, db, id)?.paper is some(added) and paper.is_tidied(added.dates, dates)
  }

  claim if succeeds { changes_just(id, old db, db) }

  opened = access.qualification_for_paper(db, access.writer(tx), id)
  if opened.row.paper is not none {
    fail calls.invalid("That qualification already has a paper record. Strike that out first.")
  }

  checked = paper.checked_dates(dates, opened.row.tested_on, opened.row.entered.on)
  added = Paper { source, dates: checked, signed: calendar.signature(tx, zone) }
  row = Qualification { ..opened.row, paper: added }
  spec saved = row
  db.qualifications.put(id, Private(opened.welder_id, row))
  prove identical(open_to(tx, db, id), some(saved))
}

// `number` is how many of the qualification's records came before the one that the inspector saw.
// Nothing else tells it from a later one, which may have the same source, dates and signature.
export mutation strike(
  edit db: State,
  edit tx: Tx,
  zone: ServerZone,
  id: Text,
  number: Int,
  reason: Reason,
) {
  claim succeeds
    == (calendar.is_real(zone, tx.now)
      and open_to(tx, old db, id) is some(was)
      and was.paper is not none
      and was.struck_papers.size == number)
  claim if succeeds {
    open_to(tx, old db, id) is some(was)
      and open_to(tx, db, id) is some(saved)
      and is_same_but_for_paper(saved, was)
      and saved.paper is none
      and saved.struck_papers.size == number + 1
      and saved.struck_papers[..number] == was.struck_papers
      and saved.struck_papers.last() is some(struck)
      and struck.paper == was.paper
      and struck.strike == Remark { signed: as_saved.signed_today(tx, zone), reason }
  }

  claim if succeeds { changes_just(id, old db, db) }

  opened = access.qualification_for_paper(db, access.writer(tx), id)
  var row = opened.row
  if 0 <= number < row.struck_papers.size {
    fail calls.invalid("That paper record has already been struck out.")
  }

  (some(standing), true) = (row.paper.take(), number == row.struck_papers.size)
    else fail calls.not_found("There's no such paper record.")
  remark = Remark { signed: calendar.signature(tx, zone), reason }
  row.struck_papers.push(StruckPaper { paper: standing, strike: remark })
  db.qualifications.put(id, Private(opened.welder_id, row))
}

// The saved qualification, if it's someone else's, isn't withdrawn, and the caller is an inspector.
spec fn open_to(tx: Tx, db: State, id: Str) -> Qualification? {
  stored = try db.qualifications.row(id)
  saved = try as_saved.qualification(db, stored.owner, id)
  if as_saved.may_sign(tx, stored.owner) and saved.withdrawal is none { saved } else { none }
}

spec fn is_same_but_for_paper(saved: Qualification, was: Qualification) -> Bool {
  (saved.scope, saved.tested_on, saved.certificate, saved.entered, saved.withdrawal)
    == (was.scope, was.tested_on, was.certificate, was.entered, was.withdrawal)
}

spec fn changes_just(id: Str, before: State, after: State) -> Bool {
  after.qualifications.differs_only_at(before.qualifications, id)
    and after.qualifications.row(id)?.owner == before.qualifications.row(id)?.owner
}
