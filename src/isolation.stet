// Calls the library in a task of its own, so that a crash ends only that task.
import grants
import system
import tasks
import ./index { Index }

// Fails with a `tasks.StopReport` if the library crashes during `calls`. This has a name of its own
// so that the claims in main.stet can refer to it.
pub fn catch_crash<R: Copy + Owned, E: Copy>(calls: concurrent fn() -> R fails E) -> R {
  tasks.isolated(calls)
}

// An isolated task's result is copied, and an index can't be, so a new one is passed out in this.
shared port Handover = Slot { put, take_out }

type Slot { index: Index? = none }

fn Slot.put(edit self, take index: Index) { @index = index }
fn Slot.take_out(edit self) -> Index? { @index.take() }

// This can't use `reopen.after_crash`, which has to run in main's own task. A crash of the library
// during that call would end the program.
pub fn open_index(grant: grants.Readable, file_name: Str) -> Index {
  raw_name = system.raw_name_bytes(file_name)
  with Handover = Slot {} {
    catch_crash(() => Handover.put(Index.open(grant, raw_name)))
    Handover.take_out() else panic("the task filled the slot")
  }
}
