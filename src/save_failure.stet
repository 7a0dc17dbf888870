// Why a change wasn't confirmed, whether the store refused it or its task was stopped.
import error
import tasks
import ./rejection { Rejection }

pub type SaveFailure {
  // It's `full` if there was no room and nothing was saved, and otherwise `down`.
  pub readonly rejection: Rejection,
  pub readonly lacks_memory: Bool,
  detail: LogLine,
}

pub fn of_error(failure: error.Error) -> SaveFailure {
  lacks_room = failure.status == store_has_no_room and failure.had_no_effect()
  SaveFailure {
    rejection: if lacks_room { :full } else { :down },
    lacks_memory: failure.cause is :no_memory,
    detail: "{failure}",
  }
}

// The store gives its errors HTTP's statuses, and uses this one for both disk and memory.
const store_has_no_room = 507

// A change is in doubt if it may yet reach the disk.
pub fn of_stop(stop: tasks.StopReport, is_in_doubt: Bool) -> SaveFailure {
  match stop.reason {
    :memory if not is_in_doubt => SaveFailure {
      rejection: :full,
      lacks_memory: true,
      detail: "it doesn't fit in memory",
    }
    :memory | :canceled | :shutdown => SaveFailure {
      rejection: :down,
      lacks_memory: false,
      detail: "it was stopped, and may have been saved",
    }
    :panic | :cpu => panic("a change was stopped: {stop}")
  }
}

pub fn SaveFailure.log(self) { Log.line("can't save a change: {@detail}") }
