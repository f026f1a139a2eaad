# Notes

## Open questions
The spec is a brief, so these were decided here.
- **Who owns a listing?** A listing's id is unique across the marketplace, and whoever loads a feed
  is trusted. So a row that names another seller moves the listing to that seller.
- **What is idle time for a command?** A `shell` session stays open, and drains while no input is
  arriving. Without a session, `drain` does the same work when the operator asks.
- **What is a read avoided?** It's the reads that the same work would have taken with no buffer, less
  the reads that it did take. A merge costs a read, so draining gives some of the saving back.

## Rules that must always hold
1. A change is deferred only when it can't force its page to split.
2. A search shows every committed change, whether it's merged or waiting.
3. A kill during a merge never applies a change twice or revives a deleted listing.
4. A feed is loaded whole or not at all, and one that was reported as loaded survives a power cut.
5. Draining takes the largest backlog first, and changes no search's answer.
6. A damaged file is reported, and never shown as listings or taken for an older catalog.
