#!/usr/bin/env python3
"""Runs the built program, $PROGRAM, on a catalog far larger than its cache, and kills it at random.

Every answer is compared with a plain dictionary. It runs in an empty folder.
"""
import os
import random
import resource
import shutil
import signal
import time

from program import kill_after, number_after, output_of, run, start

LISTINGS = 200_000
SELLERS = [f"São João {number}" for number in range(40)]
rng = random.Random(1)


def reais(centavos):
    return f"{centavos // 100}.{centavos % 100:02}"


def write_feed(catalog, numbers):
    """Writes feed.csv, and returns the catalog as it will be once that's loaded."""
    catalog = dict(catalog)
    with open("feed.csv", "w", encoding="utf-8") as feed:
        feed.write("action,listing,seller,price\n")
        for number in numbers:
            listing = f"MLB{number:09}"
            if listing in catalog and rng.random() < 0.3:
                del catalog[listing]
                feed.write(f"delete,{listing},,\n")
            else:
                catalog[listing] = seller, price = rng.choice(SELLERS), rng.randrange(500_000)
                feed.write(f"set,{listing},{seller},{reais(price)}\n")
    return catalog


def expected(catalog, seller=None):
    if seller:
        rows = sorted(row for row in catalog.items() if row[1][0] == seller)
    else:
        rows = sorted(catalog.items(), key=lambda row: (row[1][1], row[0]))
    lines = (f"{listing},{name},{reais(price)}\n" for listing, (name, price) in rows)
    return "listing,seller,price\n" + "".join(lines)


def load_and_check_reads_avoided():
    catalog = write_feed({}, range(LISTINGS))
    run("store", "init")
    run("unbuffered", "init")
    report = output_of("store", "load", "feed.csv")
    plain_report = output_of("unbuffered", "--max-waiting", "0", "load", "feed.csv")
    shutil.rmtree("unbuffered")

    reads, plain_reads = number_after("page reads", report), number_after("page reads", plain_report)
    assert number_after("reads avoided", report) == plain_reads - reads, (report, plain_report)
    assert reads * 4 < plain_reads, (report, plain_report)
    return catalog


def check_kills(catalog):
    for _ in range(6):
        loaded = write_feed(catalog, sorted(rng.choices(range(LISTINGS), k=15_000)))
        is_done = kill_after(rng.uniform(0, 0.4), "store", "load", "feed.csv")
        for merge in (["drain"], ["price", "0", "5000"]):
            kill_after(rng.uniform(0, 0.08), "store", "--cache-pages", "8", *merge)

        found = output_of("store", "price", "0", "5000")
        if is_done or found != expected(catalog):
            catalog = loaded
        assert found == expected(catalog)
        seller = rng.choice(SELLERS)
        assert output_of("store", "seller", seller) == expected(catalog, seller)
    return catalog


def run_without_room(limit, *words, **options):
    """Runs a command that can't write at or past `limit` in any file."""

    def set_limit():
        signal.signal(signal.SIGXFSZ, signal.SIG_IGN)
        resource.setrlimit(resource.RLIMIT_FSIZE, (limit, limit))

    return run(*words, preexec_fn=set_limit, **options)


def check_no_room(catalog):
    catalog = write_feed(catalog, range(0, LISTINGS, 25))
    run("store", "load", "feed.csv")
    stats = output_of("store", "stats")

    # With the second limit, the room runs out partway through the pages that the search writes.
    for limit in (0, os.path.getsize("store/pages") // 8):
        done = run_without_room(limit, "store", "--cache-pages", "64", "price", "0", "5000")
        assert done.stderr.count("no room") == 1, done.stderr
        assert done.stdout == expected(catalog)

    # It's still an error if it's the answer that has no room.
    with open("answer", "w") as answer:
        run_without_room(1000, "store", "price", "0", "5000", stdout=answer, exit_code=3)

    run_without_room(0, "store", "drain", exit_code=3)
    assert output_of("store", "stats") == stats
    return catalog


def check_idle_drain(catalog):
    catalog = write_feed(catalog, range(0, LISTINGS, 20))
    run("store", "load", "feed.csv")

    # A shell that stopped after one batch of 64 pages couldn't finish in seven quiet spells.
    quiet_spells = (0.5, 1, 2, 4, 8, 16, 32)
    pages_waiting = number_after("pages with changes waiting", output_of("store", "stats"))
    assert pages_waiting > 64 * len(quiet_spells)

    with start("store", "shell") as shell:
        for seconds in quiet_spells:
            time.sleep(seconds)
            print("stats", file=shell.stdin, flush=True)
            stats = "".join(shell.stdout.readline() for _ in range(8))
            if number_after("changes waiting", stats) == 0:
                break
        shell.kill()

    assert number_after("changes waiting", output_of("store", "stats")) == 0
    for seller in SELLERS:
        assert output_of("store", "seller", seller) == expected(catalog, seller)
    return catalog


def check_shared_shell(catalog):
    with start("store", "--wait", "1s", "shell", "--share") as shell:

        def search():
            """Checks the shell's answer, and returns how many pages it read."""
            answer = expected(catalog, SELLERS[0])
            print(f"seller '{SELLERS[0]}'", file=shell.stdin, flush=True)
            assert "".join(shell.stdout.readline() for _ in answer.splitlines()) == answer
            return number_after("page reads", shell.stderr.readline())

        assert search() > 0
        run("store", "stats")  # This waits until the shell has let go.
        assert search() == 0

        for _ in range(3):
            catalog = write_feed(catalog, sorted(rng.choices(range(LISTINGS), k=15_000)))
            run("store", "load", "feed.csv")
            kill_after(rng.uniform(0, 0.08), "store", "--cache-pages", "8", "drain")
            search()
            assert number_after("changes waiting", output_of("store", "stats")) == 0

        search()  # The draining has pushed the seller's pages out of the cache.
        with start("store", "shell") as holder:
            print("stats", file=holder.stdin, flush=True)
            holder.stdout.readline()
            print("drain", file=shell.stdin, flush=True)
            assert shell.stderr.readline() == "vitrine: another run is using the store\n"
            holder.communicate()

        assert search() == 0
        assert shell.communicate() == ("", "") and shell.returncode == 1

    assert output_of("store", "price", "0", "5000") == expected(catalog)


def main():
    # Each step goes on with the store, and the catalog, that the one before it left.
    catalog = load_and_check_reads_avoided()
    catalog = check_kills(catalog)
    catalog = check_no_room(catalog)
    catalog = check_idle_drain(catalog)
    check_shared_shell(catalog)


main()
