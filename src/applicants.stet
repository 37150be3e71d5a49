// An applicant confirms their email address, with a code that's mailed to it.
import json { Json }
import smtp
import server/email_codes
import server/http { Anyone }
import server/jobs
import server/mail
import server/members_sql
import server/verbs { Verbs }

const codes = members_sql.Accounts {}

pub fn add_routes(edit router: http.Router<()>) { router.write("POST /email-codes", request_code) }

data CodeRequest is Json { email: Text }

// email_codes limits these itself, for each client and for each address.
fn request_code(_: Anyone<http.NoLimit>, request: http.Request, wanted: CodeRequest) {
  email_codes.request(request, wanted.email, codes)
}

// Mails the codes that have been asked for, until the server stops.
pub fn send_codes(relay: mail.Relay, from: smtp.Address) {
  email_codes.send_codes(codes, (address, code) => {
    message = smtp.Mail {
      sender: smtp.Mailbox { name: "Repeater coordination", address: from },
      to: [smtp.Mailbox { name: "", address }],
      subject: "Confirm your address",
      text: """
        Your code for repeater coordination is: {code}

        It works once, within an hour. If you didn't ask for it, ignore this mail.
        """,
    }

    // Each try has a new code, so the mail has no key that would mark it as a repeat.
    jobs.require_sent(mail.try_send_smtp(relay, "", message))
  })
}
