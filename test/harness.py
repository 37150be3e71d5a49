"""Starts the built program and calls it, for the scripts in this folder."""
import contextlib, http.client, json, os, re, subprocess, time

COORDINATORS = ["a-token-for-tests-pat", "a-token-for-tests-sam"]


def wait_for(what, find):
    deadline = time.monotonic() + 60
    while time.monotonic() < deadline:
        with contextlib.suppress(ConnectionError):
            if found := find():
                return found
        time.sleep(0.05)
    raise TimeoutError(what)


class Server:
    def __init__(self, number):
        self.port = int(os.environ["PORT"]) + number
        self.log = f"server-{number}.log"

    def __enter__(self):
        settings = {
            "PORT": str(self.port),
            "SMTP": "log",
            "MAIL_FROM": "club@example.org",
            "COORDINATOR_TOKENS": f"pat:{COORDINATORS[0]},sam:{COORDINATORS[1]}",
        }
        with open(self.log, "w") as log:
            self.process = subprocess.Popen(
                [os.environ["PROGRAM"]], env=os.environ | settings, stdout=log, stderr=log)
        try:
            wait_for("the server to start", lambda: self.call("GET", "/healthz")[0] == 200)
        except TimeoutError as failure:
            self.__exit__(failure)
            raise
        return self

    def __exit__(self, failure, *_):
        self.process.terminate()
        self.process.wait()
        if failure:
            print(self.logged()[-3000:])

    def logged(self):
        with open(self.log) as log:
            return log.read()

    def call(self, method, path, token=None, body=None):
        """Sends bytes as CSV, and anything else as JSON. Returns the status, and the body as JSON or
        else as text."""
        is_csv = isinstance(body, bytes)
        headers = {"content-type": "text/csv" if is_csv else "application/json"}
        if token:
            headers["authorization"] = f"Bearer {token}"
        with contextlib.closing(http.client.HTTPConnection("127.0.0.1", self.port, 60)) as link:
            link.request(method, path, body if is_csv or body is None else json.dumps(body), headers)
            reply = link.getresponse()
            text = reply.read().decode("utf-8-sig")
            is_json = "json" in reply.getheader("content-type", "")
            return reply.status, json.loads(text) if is_json else text

    def status_for_size(self, method, path, token, size):
        """Announces a body and doesn't send it, since the server may refuse it and hang up."""
        headers = {"authorization": f"Bearer {token}", "content-length": str(size)}
        with contextlib.closing(http.client.HTTPConnection("127.0.0.1", self.port, 60)) as link:
            link.request(method, path, None, headers)
            return link.getresponse().status

    def expect(self, status, *request):
        got, body = self.call(*request)
        assert got == status, (request[:2], got, body)
        return body

    def timed(self, status, method, path, *rest, within=60):
        began = time.monotonic()
        body = self.expect(status, method, path, *rest)
        seconds = time.monotonic() - began
        print(f"{seconds:6.2f} s  {method} {path}")
        assert seconds < within, (method, path, seconds)
        return body

    def confirm(self, email):
        """Returns an applicant's token. Only one copy may be running, since any may log the mail."""
        seen = len(self.logged())
        self.expect(204, "POST", "/email-codes", None, {"email": email})
        code = wait_for("a code", lambda: re.search(r"is: ([\w-]{14})", self.logged()[seen:]))[1]
        return self.expect(201, "POST", "/tokens", None, {"email": email, "code": code})["token"]

    def apply(self, token, **fields):
        body = {"callsign": "W1AW", "town": "Newington", "antenna_height_m": 30} | fields
        return self.expect(201, "POST", "/applications", token, body)["id"]
