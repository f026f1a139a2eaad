// What the buffer has done over the life of a store.
import bytes { Bytes }

// `reads_avoided` is the reads that an engine with no buffer would have made, less those that were
// made. It falls when a page is read only to merge it. `page_reads` starts from 0 in each run.
pub data Counts { deferred: Int = 0, merged: Int = 0, reads_avoided: Int = 0, page_reads: Int = 0 }

// The counts that outlast a run. A type with a skipped field can't be proved to read back.
pub data SavedCounts { deferred: Int = 0, merged: Int = 0, reads_avoided: Int = 0 }
pub SavedCounts is Bytes

pub fn Counts.saved(self) -> SavedCounts {
  SavedCounts { deferred: @deferred, merged: @merged, reads_avoided: @reads_avoided }
}

pub fn SavedCounts.restored(self) -> Counts {
  Counts { deferred: @deferred, merged: @merged, reads_avoided: @reads_avoided }
}

pub fn Counts.since(self, earlier: Counts) -> Counts {
  Counts {
    deferred: @deferred - earlier.deferred,
    merged: @merged - earlier.merged,
    reads_avoided: @reads_avoided - earlier.reads_avoided,
    page_reads: @page_reads - earlier.page_reads,
  }
}

pub fn Counts.summary(self) -> Text {
  "deferred {@deferred}, merged {@merged}, page reads {@page_reads}, reads avoided {@reads_avoided}"
}
