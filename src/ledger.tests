import time
import server/scenarios { Reply, move_clock }
import ./scenes { act, applicant, coordinator, submit, with_clock_ahead }

with scenarios

fn expiry_in(reply: Reply) -> Moment {
  time.parse(reply.text_at("expires_at")) else panic("an expiry is a time")
}

fn move_clock_to(moment: Moment) { move_clock(moment - Clock.now()) }

test "a term ends when its replies say, even on a server whose clock is wrong" {
  with_clock_ahead(each(10m, -10m), () => {
    (ann, pat) = (applicant("ann"), coordinator())
    (holder, neighbour) = (submit(ann), submit(ann))
    end = expiry_in(act(pat, holder, "approve", channel: 5))

    move_clock_to(end - 1s)
    expect pat.get("/applications/{holder}").text_at("status") == "active"
    expect act(pat, neighbour, "approve", channel: 5).status() == 409

    move_clock_to(end)
    expect pat.get("/applications/{holder}").text_at("status") == "lapsed"
    expect act(pat, holder, "renew").status() == 409
    expect act(pat, neighbour, "approve", channel: 5).status() == 200
  })
}
