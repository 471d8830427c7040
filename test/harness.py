"""Runs the built server for a script, with a city in its database."""
import contextlib, json, os, subprocess, time, urllib.error, urllib.request
from decimal import Decimal

TOKEN = "a token for the large city"


def call(path, body=None):
    request = urllib.request.Request(
        os.environ["URL"] + path,
        data=body and json.dumps(body).encode(),
        headers={"authorization": f"Bearer {TOKEN}", "content-type": "application/json"},
    )
    began = time.monotonic()
    with urllib.request.urlopen(request, timeout=120) as reply:
        answer = json.load(reply, parse_float=Decimal)
    print(f"{time.monotonic() - began:6.2f} s  {path}")
    return answer


def count_broken():
    return sum(tally["stops"] + tally["circles"] for tally in call("/survey")["destinations"])


def wait_until_up():
    for _ in range(600):
        try:
            return urllib.request.urlopen(os.environ["URL"] + "/healthz").close()
        except urllib.error.URLError:
            time.sleep(0.1)
    raise SystemExit("the server didn't start")


def copy(table, rows):
    lines = "".join("\t".join(map(str, row)) + "\n" for row in rows)
    return f"copy {table} from stdin;\n{lines}\\.\n"


def load(sql):
    psql = ["psql", "--quiet", "--set=ON_ERROR_STOP=1", os.environ["DATABASE_URL"]]
    subprocess.run(psql, input=sql, text=True, check=True)


def load_map(is_start, walkways, goals, posts, capacity, arms):
    """Each kind of id counts from 1, in the order given. `is_start` has an item for each junction."""
    print(f"{len(is_start)} junctions, {len(walkways)} walkways, {len(arms)} arms")
    load("".join([
        copy("junction (name, is_start)", ((f"J{j}", start) for j, start in enumerate(is_start, 1))),
        copy("walkway (from_id, to_id, metres, from_bearing, to_bearing)", walkways),
        copy("destination (name, junction_id)", ((f"D{goal}", goal) for goal in goals)),
        copy("post (junction_id, capacity)", ((post, capacity) for post in posts)),
        copy("arm (junction_id, destination_id, walkway_id)", arms),
        "analyze junction, walkway, destination, post, arm;",
    ]))


@contextlib.contextmanager
def server(**settings):
    env = {**os.environ, "ADMIN_TOKEN": TOKEN, **settings}
    process = subprocess.Popen([os.environ["PROGRAM"]], env=env)
    try:
        wait_until_up()
        yield process
    finally:
        process.terminate()
        process.wait()
