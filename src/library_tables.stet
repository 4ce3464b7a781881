// The only statements that nothing checks. The library has no call for these jobs, and its tables
// can't be named without `db.unchecked`. An upgrade could break one, so each has a test.
import server/db { Tx }
import ./database { password_mail_queue }

// The library can't read a member inside a transaction, and a read outside could be stale by the
// commit.
pub fn is_invited(edit tx: Tx, member_id: Str) -> Bool {
  tx.one<Text>(db.unchecked("select login from st_member where id = {member_id}")) == "invited"
}

pub fn others_of_rank(edit tx: Tx, least: Int, member_id: Str) -> List<Text> {
  tx.all<Text>(db.unchecked("select id from st_member where role >= {least} and id <> {member_id}"))
}

pub fn cancel_password_mail(edit tx: Tx, member_id: Str) {
  tx.execute(
    db.unchecked(
      "delete from st_call where queue = {password_mail_queue} and body = {member_id.bytes}"
    )
  )
}
