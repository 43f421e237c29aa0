// Erases text that was edited away or deleted from the disk, by asking for checkpoints of the
// history. The log makes some by itself, but that can't be relied on: its timer only counts new
// records, and it doesn't repeat a checkpoint that failed, or tell us of one.
import logging
import tasks
import server/wal

const interval = 1h
const retry_delay = 5m

// A checkpoint takes the place of the log's records up to `last_record`. If it fails, as on a full
// disk, the old log stays in use.
pub type Attempt = erased(last_record: Int) | failed

pub fn erase_now() -> Attempt {
  newest = wal.last_seq()
  if wal.checkpoint_now() { return :erased(newest) }
  logging.warn("can't compact the history")
  :failed
}

// Goes on from the first attempt, until it's canceled.
pub fn keep_erasing(first: Attempt) {
  var latest = first
  while tasks.sleep(if latest is :failed { retry_delay } else { interval }) is :woke {
    is_up_to_date = latest == :erased(wal.last_seq())
    if not is_up_to_date { latest = erase_now() }
  }
}
