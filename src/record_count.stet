// A file beside the journal that says how many records it has synced. Without it, a journal that
// has lost its end would look just like a shorter one.
import error
import io

// A journal with no such file is taken as it is, so that removing the file accepts a loss.
pub fn read(folder: Path) -> Size fails error.Error {
  contents = io.read("{folder}/journal.count") catch e {
    if e.reason is :missing { return 0 }
    fail e.error()
  }

  if contents.trim().to_int() is some(number) and Size.of(number) is some(count) { return count }
  fail error.failed("journal.count is damaged. Remove it to start without it", :damaged, :app)
}

// Only count records that have been synced, or a crash could leave the count ahead of the journal.
// If it can't be saved, the older count still holds as a minimum, so that's only logged.
pub fn save(folder: Path, count: Size) {
  as_cleanup(() => io.save("{folder}/journal.count", "{count}\n")) catch e {
    Log.line("couldn't save the count of the journal's records: {e}")
  }
}
