// Mails the links with which people choose a password.
import settings
import smtp
import server/config
import server/mail
import server/password_reset
import ./database

pub type Mailer { relay: mail.Relay, sender: smtp.Address, site: Url }

pub fn Mailer.from_settings() -> Mailer {
  sender = settings.parsed("MAIL_FROM", smtp.Address.parse, "an email address")
    else fail config.invalid("MAIL_FROM", "it isn't set")

  // A client chooses the Host header, so a link can't be built from that.
  site = settings.url("SITE_URL") else fail config.invalid("SITE_URL", "it isn't set")
  Mailer { relay: relay_from_settings(), sender, site }
}

// Only a relay on this machine, with no login, is reached without TLS.
fn relay_from_settings() -> mail.Relay {
  if settings.has("SMTP_LOGIN") { return mail.relay("SMTP").with_login_from_env("SMTP_LOGIN") }
  mail.relay_plain("SMTP") catch _ { mail.relay("SMTP") }
}

// Runs until the server stops.
pub fn Mailer.send_links(self) {
  with mail.Transport = @relay {
    password_reset.mail_codes(
      @sender.as_str(),
      database.accounts,
      code => reminder(link(@site, code)),
      subject: "Choose a new password",
      lifetime: 1h,
      invitation_lifetime: 24h * 7,
      invitation_text: code => invitation(link(@site, code)),
      invitation_subject: "You're invited to the split-tunnel policy portal",
    )
  }
}

// The code follows a #, so that it never reaches a proxy's log.
fn link(site: Url, code: Str) -> Href { "{site}/choose-password#{code}" }

fn reminder(address: Href) -> Text {
  """
    To choose a new password for the split-tunnel policy portal, open this link:

    {address}

    It works once, within an hour. If you didn't ask for it, you can ignore it.
    """
}

fn invitation(address: Href) -> Text {
  """
    An admin has added you to the split-tunnel policy portal. To choose a password, open this link:

    {address}

    It works once, within a week.
    """
}
