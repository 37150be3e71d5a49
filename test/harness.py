"""Starts the built program and calls it, for the scripts in this folder."""
import contextlib, http.client, json, os, random, re, subprocess, time

COORDINATORS = ["a-token-for-tests-pat", "a-token-for-tests-sam"]
PAT, SAM = COORDINATORS
COLUMNS = ("callsign", "latitude", "longitude", "output_khz")

# For the bands that fill_band can fill: channel 1's output and the offset. Both step by 25 kHz.
PLANS = {"70cm": (442_000, 5_000), "23cm": (1_282_000, -12_000)}

delays = random.Random(1)


def wait_for(what, find):
    deadline = time.monotonic() + 60
    while time.monotonic() < deadline:
        with contextlib.suppress(ConnectionError):
            if found := find():
                return found
        time.sleep(0.05)
    raise TimeoutError(what)


def run_sql(statements):
    command = ["psql", "-q", "-v", "ON_ERROR_STOP=1", os.environ["DATABASE_URL"]]
    subprocess.run(command, check=True, text=True, input=statements)


def output_khz(band, channel):
    return PLANS[band][0] + 25 * (channel - 1)


def fill_band(band, sites, channels, callsign="W1AW", town="York", antenna_height_m=30):
    """Gives the first applicant an active assignment on each of the channels at each site. The sites
    are on the equator, 2 degrees apart from longitude 0, and ids go by site and then by channel.
    Approving each would take minutes. A town's key is only put in lower case."""
    first_khz, offset_khz = PLANS[band]
    run_sql(f"""
        insert into application (applicant_id, callsign, town, town_key, latitude, longitude,
            antenna_height_m, band, preferred_channel, applied_at)
          select 1, '{callsign}', '{town}', '{town.lower()}', 0, site * 2, {antenna_height_m},
            '{band}', channel, now() - interval '60 days'
          from generate_series(0, {sites - 1}) site, unnest(array{list(channels)}) channel
          order by site, channel;
        insert into assignment
          select id, band, callsign, round(637813700 * cosd(longitude)),
            round(637813700 * sind(longitude)), 0, preferred_channel, khz, khz + {offset_khz},
            'active', now() + interval '300 days'
          from application, lateral (select {first_khz} + 25 * (preferred_channel - 1) as khz) plan""")


def table_of(rows, columns=COLUMNS):
    """A neighbouring club's table, from each row's cells. It has no line break at its end."""
    return "\n".join(",".join(map(str, cells)) for cells in [columns, *rows]).encode()


def race(pool, *racers):
    """Calls the functions at once, each after a delay of up to 10 ms so that any may come first.
    Returns their results."""
    def after(delay, racer):
        time.sleep(delay)
        return racer()

    started = [pool.submit(after, delays.uniform(0, 0.01), racer) for racer in racers]
    return [racer.result() for racer in started]


class Server:
    def __init__(self, number):
        self.port = int(os.environ["PORT"]) + number
        self.log = f"server-{number}.log"

    def __enter__(self):
        settings = {
            "PORT": str(self.port),
            "SMTP": "log",
            "MAIL_FROM": "club@example.org",
            "COORDINATOR_TOKENS": f"pat:{PAT},sam:{SAM}",
        }
        with open(self.log, "w") as log:
            self.process = subprocess.Popen(
                [os.environ["PROGRAM"]], env=os.environ | settings, stdout=log, stderr=log)
        try:
            wait_for("the server to start", lambda: self.call("GET", "/healthz")[0] == 200)
        except TimeoutError as failure:
            self.__exit__(failure)
            raise
        return self

    def __exit__(self, failure, *_):
        self.process.terminate()
        self.process.wait()
        if failure:
            print(self.logged()[-3000:])

    def logged(self):
        with open(self.log) as log:
            return log.read()

    def call(self, method, path, token=None, body=None):
        """Sends bytes as CSV, and anything else as JSON. Returns the status, and the body as JSON or
        else as text."""
        is_csv = isinstance(body, bytes)
        headers = {"content-type": "text/csv" if is_csv else "application/json"}
        if token:
            headers["authorization"] = f"Bearer {token}"
        with contextlib.closing(http.client.HTTPConnection("127.0.0.1", self.port, 60)) as link:
            link.request(method, path, body if is_csv or body is None else json.dumps(body), headers)
            reply = link.getresponse()
            text = reply.read().decode("utf-8-sig")
            is_json = "json" in reply.getheader("content-type", "")
            return reply.status, json.loads(text) if is_json else text

    def status_for_size(self, method, path, token, size):
        """Announces a body and doesn't send it, since the server may refuse it and hang up."""
        headers = {"authorization": f"Bearer {token}", "content-length": str(size)}
        with contextlib.closing(http.client.HTTPConnection("127.0.0.1", self.port, 60)) as link:
            link.request(method, path, None, headers)
            return link.getresponse().status

    def expect(self, status, *request):
        got, body = self.call(*request)
        assert got == status, (request[:2], got, body)
        return body

    def timed(self, status, method, path, *rest, within=60):
        began = time.monotonic()
        body = self.expect(status, method, path, *rest)
        seconds = time.monotonic() - began
        print(f"{seconds:6.2f} s  {method} {path}")
        assert seconds < within, (method, path, seconds)
        return body

    def confirm(self, email):
        """Returns an applicant's token. Only one copy may be running, since any may log the mail."""
        seen = len(self.logged())
        self.expect(204, "POST", "/email-codes", None, {"email": email})
        code = wait_for("a code", lambda: re.search(r"is: ([\w-]{14})", self.logged()[seen:]))[1]
        return self.expect(201, "POST", "/tokens", None, {"email": email, "code": code})["token"]

    def apply(self, token, **fields):
        body = {"callsign": "W1AW", "town": "Newington", "antenna_height_m": 30} | fields
        return self.expect(201, "POST", "/applications", token, body)["id"]
