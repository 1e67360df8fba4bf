// Choosing a password by a mailed link, for someone who has forgotten theirs or has been invited.
import server/backend { Password, Session }
import server/backend_password_reset
import ./account_mail
import ./state { database }

// This succeeds whether or not the address has an account, so it can't be used to look for members.
export mutation send_link(edit session: Session, email: Text) by anyone {
  account_mail.check_can_send()

  // For someone who is invited, the library would resend the invitation, which only an admin may
  // do. Asking for nobody's link instead keeps the reply, and the limit on asking, the same.
  is_invited = database.members().by_name(email)?.invited == true
  backend_password_reset.request(session, if is_invited { "" } else { email }, database)
}

// A link works once. This signs the member out everywhere, and doesn't sign them in.
export mutation set_password(edit session: Session, code: Text, password: Password) by anyone {
  backend_password_reset.finish(session, code, password, database, (_, _) => {})
}
