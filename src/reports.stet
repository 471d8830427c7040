// Volunteers report arms that are missing from the street, and staff confirm or dismiss that.
import error
import json { Json }
import sql { Row }
import server/db { Page, Tx }
import server/http { Created, MaybeStaff, SignedIn, Staff }
import server/row_ids { Id }
import server/verbs { Verbs }
import ./access { Reports }
import ./arms
import ./inputs { Paging }

pub fn add_routes(edit router: http.Router<Text>) {
  router.read("GET /reports", list_reports)
  router.change("POST /reports", add_report)
  router.change("POST /reports/:id/confirm", confirm_report)
  router.change("POST /reports/:id/dismiss", dismiss_report)
}

type Status = open | confirmed | dismissed
Status is Json
Status is Row

// A report outlasts its arm, so it keeps the arm's junction and destination.
data Report is Json, Row {
  id: Id<Reports>,
  arm_id: Int?,
  junction_id: Int,
  destination_id: Int,
  reporter_id: Int,
  note: Text,
  status: Status,
  reported_at: Moment,
}

data Filter is http.Query { status: Status? = none }

fn list_reports(user: MaybeStaff<Text>, filter: Filter, paging: Paging) -> Page<Report> {
  var rows = access.visible_reports(user)
  if filter.status is some(status) { rows = rows.where("status = {status}") }
  db.page<Report>(rows, "id", paging.page())
}

type Note = Text where it.char_count() <= 1000
data NewReport is Json { arm_id: Int, note: Note = "" }

fn add_report(user: SignedIn<Text>, edit tx: Tx, new: NewReport) -> Created<Report> {
  arm = arms.find(edit tx, new.arm_id)
  Created(
    tx.execute_one<Report>("""
      insert into {access.own_reports(user)} (arm_id, junction_id, destination_id, note)
      values ({arm.id}, {arm.junction_id}, {arm.destination_id}, {new.note})
      on conflict (arm_id, reporter_id) where status = 'open' do nothing returning *
      """)
      else fail error.conflict("You've already reported that arm.", code: "already_reported")
  )
}

// The arm that an open report is about.
fn reported_arm(staff: Staff<Text>, edit tx: Tx, id: Int) -> Int {
  report = error.found(tx.find<Report>(access.reports_for_staff(staff), id))
  if report.status != :open {
    fail error.conflict("That report has already been settled.", code: "already_settled")
  }

  report.arm_id else panic("a constraint gives each open report an arm")
}

fn confirm_report(staff: Staff<Text>, edit tx: Tx, id: Int) {
  arms.take_down(staff, edit tx, reported_arm(staff, edit tx, id))
}

fn dismiss_report(staff: Staff<Text>, edit tx: Tx, id: Int) {
  _ = reported_arm(staff, edit tx, id)
  tx.must_change(
    "update {access.reports_for_staff(staff)} set status = 'dismissed' where id = {id}"
  )
}
