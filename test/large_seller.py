#!/usr/bin/env python3
"""Has the built program, $PROGRAM, replace the catalog of a seller who has a million listings.

It runs in an empty folder.
"""
from program import kill_after, number_after, output_of, run

HEADER = "listing,seller,price\n"


def write_catalog(name, seller, numbers):
    """Writes a feed that's also what `seller` should print once it has been loaded."""
    text = HEADER + "".join(f"MLB{number:09},{seller},{number % 997}.90\n" for number in numbers)
    with open(name, "w", encoding="utf-8") as feed:
        feed.write(text)
    return text


whole = write_catalog("whole", "Ana", range(0, 2_000_000, 2))
half = write_catalog("half", "Ana", range(0, 2_000_000, 4))
write_catalog("short", "Ana", range(4, 2_000_000, 4))
small = write_catalog("small", "Ana B", [1, 1_000_001])

run("store", "init")
report = output_of("store", "replace", "Ana", "whole")
assert report == "whole: loaded 1000000 rows, 1000000 changed, 0 removed\n"

# Another seller's replace doesn't go through that million.
done = run("store", "replace", "Ana B", "small")
assert number_after("page reads", done.stderr) < 10, done.stderr

done = run("store", "replace", "Ana", "whole")
assert done.stdout == "whole: loaded 1000000 rows, 0 changed, 0 removed\n"
assert done.stderr.startswith("deferred 0,"), done.stderr

assert run("store", "replace", "Ana", "short", exit_code=1).stderr == (
    "vitrine: short: it would remove 500001 of the seller's 1000000 listings, and the limit is 500000\n"
)

for seconds in (0.5, 1, 1.5):
    is_done = kill_after(seconds, "store", "replace", "Ana", "half")
    found = output_of("store", "seller", "Ana")
    assert found == half or (found == whole and not is_done)

removed = 500_000 if found == whole else 0
report = output_of("store", "replace", "Ana", "half")
assert report == f"half: loaded 500000 rows, 0 changed, {removed} removed\n"
assert output_of("store", "seller", "Ana") == half
assert output_of("store", "seller", "Ana B") == small
assert set(output_of("store", "price", "0", "999").splitlines()) == set((half + small).splitlines())
