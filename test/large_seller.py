#!/usr/bin/env python3
"""Has the built program, $PROGRAM, replace the catalog of a seller who has a million listings.

It runs in an empty folder.
"""
import os
import re
import subprocess
import time

PROGRAM = os.environ["PROGRAM"]
HEADER = "listing,seller,price\n"


def run(*words, exit_code=0):
    done = subprocess.run([PROGRAM, "store", *words], capture_output=True, encoding="utf-8")
    assert done.returncode == exit_code, (words, done.returncode, done.stderr)
    return done


def write_catalog(name, seller, numbers):
    """Writes a feed that's also what `seller` should print once it has been loaded."""
    text = HEADER + "".join(f"MLB{number:09},{seller},{number % 997}.90\n" for number in numbers)
    with open(name, "w", encoding="utf-8") as feed:
        feed.write(text)
    return text


whole = write_catalog("whole", "Ana", range(0, 2_000_000, 2))
half = write_catalog("half", "Ana", range(0, 2_000_000, 4))
write_catalog("short", "Ana", range(4, 2_000_000, 4))
small = write_catalog("small", "Ana B", [1, 1_000_001])

run("init")
assert run("replace", "Ana", "whole").stdout == "whole: loaded 1000000 rows, 1000000 changed, 0 removed\n"

# Another seller's replace doesn't go through that million.
done = run("replace", "Ana B", "small")
assert int(re.search(r"page reads (\d+)", done.stderr).group(1)) < 10, done.stderr

done = run("replace", "Ana", "whole")
assert done.stdout == "whole: loaded 1000000 rows, 0 changed, 0 removed\n"
assert done.stderr.startswith("deferred 0,"), done.stderr

assert run("replace", "Ana", "short", exit_code=1).stderr == (
    "vitrine: short: it would remove 500001 of the seller's 1000000 listings, and the limit is 500000\n"
)

for seconds in (0.5, 1, 1.5):
    child = subprocess.Popen([PROGRAM, "store", "replace", "Ana", "half"], stdout=subprocess.DEVNULL)
    time.sleep(seconds)
    child.kill()
    assert child.wait() in (0, -9), child.returncode
    found = run("seller", "Ana").stdout
    assert found == half or (found == whole and child.returncode != 0)

removed = 500_000 if found == whole else 0
assert run("replace", "Ana", "half").stdout == f"half: loaded 500000 rows, 0 changed, {removed} removed\n"
assert run("seller", "Ana").stdout == half
assert run("seller", "Ana B").stdout == small
assert set(run("price", "0", "999").stdout.splitlines()) == set((half + small).splitlines())
