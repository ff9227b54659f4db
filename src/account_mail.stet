// The mail that shows that an address is someone's: a link to choose a password.
import calls
import logging
import smtp
import server/backend { Staff }
import server/mail
import server/members
import server/password_reset
import ./mail_settings { Mailer }

// Only `check_can_send` makes one. A transaction can't read the settings, so it's given this.
pub type CanSend {}

// Keeps someone from waiting for a mail that can't come.
pub fn check_can_send() -> CanSend {
  _ = read_settings() catch _ { fail calls.forbidden("This site can't send email yet.") }
  CanSend {}
}

// Mails a link, which ends any earlier one. It adds an account if the address has none.
pub fn invite<D: members.Database>(
  _: CanSend,
  edit tx: D.Tx,
  address: Str,
  staff: Staff,
  database: D,
) -> members.Member {
  account = password_reset.invite(edit tx, address, members.as_staff(staff), database)

  // An account may have an address that the mailer won't take.
  if smtp.Address.parse_international(account.name) is none {
    fail calls.invalid("Mail can't be sent to {account.name}. Check the address.")
  }

  account
}

pub fn read_settings() -> (Mailer, Href) { (mail_settings.mailer(), mail_settings.site_url()) }

// Sends the links to choose a password until the server stops.
pub fn send_links<D: members.Database>(database: D) {
  (mailer, site_url) = read_settings() catch e {
    logging.warn("nobody can be invited or reset a password, since mail can't be sent: {e}")
    return
  }

  with mail.Transport = mailer.relay {
    password_reset.mail_codes(
      mailer.sender.as_str(),
      database,
      code => link_text(site_url, code, "an hour"),
      subject: "Reset your password",
      invitation_text: code => invitation_text(site_url, code),
      invitation_subject: "Your invitation to Heard Both Sides",
    )
  }
}

// A browser doesn't send what follows the # to any server, so the code stays out of access logs.
fn link_text(site_url: Href, code: Str, limit: Str) -> Text {
  link: Href = "{site_url}/reset#{code}"
  "{link}\n\nTo choose a password, open that link within {limit}. {closing}"
}

const closing = "If you didn't expect this email, ignore it.\n"

fn invitation_text(site_url: Href, code: Str) -> Text {
  about = "The citizens' assembly uses Heard Both Sides to help its members catch up on any talks that they miss."
  "{link_text(site_url, code, "a week of being invited")}\n{about}\n"
}
