// An applicant confirms their email address, with a code that's mailed to it, and gets a token
// for their other requests. That's the only way to become an applicant, or to sign in as one.
import json { Json }
import smtp
import sql
import server/auth
import server/db { Tx }
import server/email_codes
import server/http { Anyone }
import server/jobs
import server/mail
import server/members_sql
import server/rate
import server/row
import server/verbs { Verbs }
import ./access { Applicant }

const codes = members_sql.Accounts {}
const token_lifetime = 24h * 30

pub fn add_routes(edit router: http.Router<Text>) {
  router.write("POST /email-codes", request_code)

  // A token is never stored, so a retry can't be sent the same one.
  router.change("POST /tokens", confirm_address, key: :ignored)
  router.read("GET /me", show_account)
}

data CodeRequest is Json { email: Text }

// email_codes limits these itself, for each client and for each address.
fn request_code(_: Anyone<http.NoLimit>, request: http.Request, wanted: CodeRequest) {
  email_codes.request(request, wanted.email, codes)
}

data Confirmation is Json { email: Text, code: Text }

type Confirmations {}
Confirmations is http.Limit { rate = rate.Rate { name: "confirmations", n: 600, per: 1h } }

// The address's last token stops working.
fn confirm_address(_: Anyone<Confirmations>, edit tx: Tx, given: Confirmation) -> http.Response {
  // A failure is rolled back, so nothing is saved unless the code was accepted for that address.
  claim if succeeds { email_codes.use_up(_, given.email, given.code, _) returned _ }

  email_codes.use_up(edit tx, given.email, given.code, codes)

  // The code was mailed to the address in lower case, so that's the one that has been confirmed.
  email = given.email.lower_ascii()
  token = auth.new_token()
  tx.execute("""
    insert into {access.all_applicants()} (email, token_hash, token_expires_at)
    values ({email}, {token.hash}, now() + {token_lifetime})
    on conflict (email) do update
    set token_hash = excluded.token_hash, token_expires_at = excluded.token_expires_at
    """)
  http.json_with_token(201, "token", token)
}

data Account is Json, sql.Row { email: Text, token_expires_at: Moment }

fn show_account(applicant: Applicant) -> Account {
  row.required(db.one<Account>("select * from {access.own_account(applicant)}"))
}

// Mails the codes that have been asked for, until the server stops.
pub fn send_codes(relay: mail.Relay, from: smtp.Address) {
  email_codes.send_codes(codes, (address, code) => {
    message = smtp.Mail {
      sender: smtp.Mailbox { name: "Repeater coordination", address: from },
      to: [smtp.Mailbox { name: "", address }],
      subject: "Confirm your address",
      text: """
        Your code for repeater coordination is: {code}

        It works once, within an hour. If you didn't ask for it, ignore this mail.
        """,
    }

    // Each try has a new code, so the mail has no key that would mark it as a repeat.
    jobs.require_sent(mail.try_send_smtp(relay, "", message))
  })
}
