# What the scripts share: a folder with feeds in it, and the built program, $PROGRAM, running on it.
import json, os, subprocess, time

PROGRAM = os.environ["PROGRAM"]


class Folder:
    """`seconds` is how long a wait may take. The worker runs while this is used in a `with`."""

    def __init__(self, seconds, top="d"):
        self.seconds, self.top = seconds, top

    def __enter__(self):
        self.start()

    def __exit__(self, failure, *_):
        self.stop()
        if failure:
            print(*self.read("log").splitlines()[-10:], sep="\n")

    def start(self):
        with open(f"{self.top}/log", "a") as log:
            self.worker = subprocess.Popen([PROGRAM, "run", self.top, "--repeat", "1h"], stderr=log)

    def stop(self):
        self.worker.kill()
        self.worker.wait()

    def report(self, party, reports):
        os.makedirs(f"{self.top}/{party}", exist_ok=True)
        with open(f"{self.top}/{party}/reports.jsonl", "a") as feed:
            feed.write("".join(json.dumps(each) + "\n" for each in reports))

    def has(self, path):
        return os.path.exists(f"{self.top}/{path}")

    def read(self, path):
        return open(f"{self.top}/{path}").read() if self.has(path) else ""

    def notices(self, warehouse):
        return self.read(f"warehouses/{warehouse}/notices.jsonl")

    def count(self, warehouse, kind):
        return self.notices(warehouse).count(f'"type":"{kind}"')

    def run(self, command, *args, timeout=None):
        line = [PROGRAM, command, self.top, *args]
        return subprocess.run(line, capture_output=True, text=True, check=True, timeout=timeout).stdout

    def wait_for(self, what, test, seconds=None):
        began, limit = time.time(), seconds or self.seconds
        while not test():
            assert self.worker.poll() is None and time.time() < began + limit, f"{self.top}: {what}"
            time.sleep(0.05 if limit < 10 else 0.2)
        print(f"{self.top}, {what}: {time.time() - began:.1f} s", flush=True)
