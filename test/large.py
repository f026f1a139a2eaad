#!/usr/bin/env python3
"""Runs the built program, $PROGRAM, on a catalog far larger than its cache, and kills it at random.

Every answer is compared with a plain dictionary. It runs in an empty folder.
"""
import os
import random
import re
import resource
import shutil
import signal
import subprocess
import time

PROGRAM = os.environ["PROGRAM"]
LISTINGS = 200_000
SELLERS = [f"São João {number}" for number in range(40)]
rng = random.Random(1)


def run(*words):
    done = subprocess.run([PROGRAM, *words], capture_output=True, encoding="utf-8")
    assert done.returncode == 0, (words, done.returncode, done.stderr)
    return done.stdout


def kill_after(seconds, *words):
    """Returns whether the command finished before it could be killed."""
    child = subprocess.Popen([PROGRAM, *words], stdout=subprocess.DEVNULL, stderr=subprocess.DEVNULL)
    time.sleep(seconds)
    child.kill()
    assert child.wait() in (0, -9), (words, child.returncode)
    return child.returncode == 0


def reais(centavos):
    return f"{centavos // 100}.{centavos % 100:02}"


def write_feed(catalog, numbers):
    """Writes feed.csv, and returns the catalog as it will be once that's loaded."""
    catalog = dict(catalog)
    with open("feed.csv", "w", encoding="utf-8") as feed:
        feed.write("action,listing,seller,price\n")
        for number in numbers:
            listing = f"MLB{number:09}"
            if listing in catalog and rng.random() < 0.3:
                del catalog[listing]
                feed.write(f"delete,{listing},,\n")
            else:
                catalog[listing] = seller, price = rng.choice(SELLERS), rng.randrange(500_000)
                feed.write(f"set,{listing},{seller},{reais(price)}\n")
    return catalog


def expected(catalog, seller=None):
    if seller:
        rows = sorted(row for row in catalog.items() if row[1][0] == seller)
    else:
        rows = sorted(catalog.items(), key=lambda row: (row[1][1], row[0]))
    lines = (f"{listing},{name},{reais(price)}\n" for listing, (name, price) in rows)
    return "listing,seller,price\n" + "".join(lines)


def number_after(label, text):
    return int(re.search(label + r":? (-?\d+)", text).group(1))


def load_and_check_reads_avoided():
    catalog = write_feed({}, range(LISTINGS))
    run("store", "init")
    run("unbuffered", "init")
    report = run("store", "load", "feed.csv")
    plain_report = run("unbuffered", "--max-waiting", "0", "load", "feed.csv")
    shutil.rmtree("unbuffered")

    reads, plain_reads = number_after("page reads", report), number_after("page reads", plain_report)
    assert number_after("reads avoided", report) == plain_reads - reads, (report, plain_report)
    assert reads * 4 < plain_reads, (report, plain_report)
    return catalog


def check_kills(catalog):
    for _ in range(6):
        loaded = write_feed(catalog, sorted(rng.choices(range(LISTINGS), k=15_000)))
        is_done = kill_after(rng.uniform(0, 0.4), "store", "load", "feed.csv")
        for merge in (["drain"], ["price", "0", "5000"]):
            kill_after(rng.uniform(0, 0.08), "store", "--cache-pages", "8", *merge)

        found = run("store", "price", "0", "5000")
        if is_done or found != expected(catalog):
            catalog = loaded
        assert found == expected(catalog)
        seller = rng.choice(SELLERS)
        assert run("store", "seller", seller) == expected(catalog, seller)
    return catalog


def run_without_room(limit, *words, **options):
    """Runs a command that can't write at or past `limit` in any file."""

    def set_limit():
        signal.signal(signal.SIGXFSZ, signal.SIG_IGN)
        resource.setrlimit(resource.RLIMIT_FSIZE, (limit, limit))

    options = {"stdout": subprocess.PIPE, "stderr": subprocess.PIPE, **options}
    return subprocess.run([PROGRAM, *words], preexec_fn=set_limit, encoding="utf-8", **options)


def check_no_room(catalog):
    catalog = write_feed(catalog, range(0, LISTINGS, 25))
    run("store", "load", "feed.csv")
    stats = run("store", "stats")

    # With the second limit, the room runs out partway through the pages that the search writes.
    for limit in (0, os.path.getsize("store/pages") // 8):
        done = run_without_room(limit, "store", "--cache-pages", "64", "price", "0", "5000")
        assert done.returncode == 0 and done.stderr.count("no room") == 1, done.stderr
        assert done.stdout == expected(catalog)

    # It's still an error if it's the answer that has no room.
    with open("answer", "w") as answer:
        done = run_without_room(1000, "store", "price", "0", "5000", stdout=answer)
    assert done.returncode == 3, done.stderr

    assert run_without_room(0, "store", "drain").returncode == 3
    assert run("store", "stats") == stats
    return catalog


def check_idle_drain(catalog):
    catalog = write_feed(catalog, range(0, LISTINGS, 20))
    run("store", "load", "feed.csv")

    # A shell that stopped after one batch of 64 pages couldn't finish in seven quiet spells.
    quiet_spells = (0.5, 1, 2, 4, 8, 16, 32)
    assert number_after("pages with changes waiting", run("store", "stats")) > 64 * len(quiet_spells)

    pipes = {"stdin": subprocess.PIPE, "stdout": subprocess.PIPE}
    with subprocess.Popen([PROGRAM, "store", "shell"], encoding="utf-8", **pipes) as shell:
        for seconds in quiet_spells:
            time.sleep(seconds)
            print("stats", file=shell.stdin, flush=True)
            stats = "".join(shell.stdout.readline() for _ in range(8))
            if number_after("changes waiting", stats) == 0:
                break
        shell.kill()

    assert number_after("changes waiting", run("store", "stats")) == 0
    for seller in SELLERS:
        assert run("store", "seller", seller) == expected(catalog, seller)
    return catalog


def check_shared_shell(catalog):
    pipes = {"stdin": subprocess.PIPE, "stdout": subprocess.PIPE, "stderr": subprocess.PIPE}
    words = [PROGRAM, "store", "--wait", "1s", "shell", "--share"]
    with subprocess.Popen(words, encoding="utf-8", **pipes) as shell:

        def search():
            """Checks the shell's answer, and returns how many pages it read."""
            answer = expected(catalog, SELLERS[0])
            print(f"seller '{SELLERS[0]}'", file=shell.stdin, flush=True)
            assert "".join(shell.stdout.readline() for _ in answer.splitlines()) == answer
            return number_after("page reads", shell.stderr.readline())

        assert search() > 0
        run("store", "stats")  # This waits until the shell has let go.
        assert search() == 0

        for _ in range(3):
            catalog = write_feed(catalog, sorted(rng.choices(range(LISTINGS), k=15_000)))
            run("store", "load", "feed.csv")
            kill_after(rng.uniform(0, 0.08), "store", "--cache-pages", "8", "drain")
            search()
            assert number_after("changes waiting", run("store", "stats")) == 0

        search()  # The draining has pushed the seller's pages out of the cache.
        with subprocess.Popen([PROGRAM, "store", "shell"], encoding="utf-8", **pipes) as holder:
            print("stats", file=holder.stdin, flush=True)
            holder.stdout.readline()
            print("drain", file=shell.stdin, flush=True)
            assert shell.stderr.readline() == "vitrine: another run is using the store\n"
            holder.communicate()

        assert search() == 0
        assert shell.communicate() == ("", "") and shell.returncode == 1

    assert run("store", "price", "0", "5000") == expected(catalog)


check_shared_shell(check_idle_drain(check_no_room(check_kills(load_and_check_reads_avoided()))))
