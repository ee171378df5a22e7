// Saves the order and the crew's sheet. A failure is shown, and the foreman can carry on.
import io
import ./app { App, Request }
import ./job_file/rewrite
import ./sheet

pub data Paths { job: Path, sheet: Path }

// No key works during a save, not even Ctrl-C.
const wait_for_other_saves = 3s

type Refusal = job_changed | sheet_is_job

Refusal is Shown {
  fn text(self) -> LogLine {
    match self {
      :job_changed => "the job file has changed since it was opened"
      :sheet_is_job => "it would replace the job file"
    }
  }
}

fn save_order(path: Path, edit state: App) {
  claim never uses files except [files.read, io.update]
  claim identical(state.order, old state.order)
  claim if succeeds { io.update returned _ and state.is_saved() }
  claim if fails { not state.is_saved() }

  text = rewrite.with_order(state.saved_text, state.order.job)
  state.mark_unsaved()
  io.update(path, wait: wait_for_other_saves, found => {
    contents = found else fail Refusal.job_changed
    if not state.is_own_text(contents) and contents != text { fail Refusal.job_changed }
    copy text.bytes
  }) catch io.Error(e) {
    state.mark_in_doubt(text)
    fail e
  }

  state.mark_saved(text)
}

fn write_sheet(paths: Paths, state: App) {
  claim never uses files except [files.read, io.save]
  claim before io.save(path, _, _) {
    path == paths.sheet and io.is_same_file(paths.job, paths.sheet) returned false
  }

  if io.is_same_file(paths.job, paths.sheet) { fail Refusal.sheet_is_job }
  io.save(paths.sheet, sheet.text(state.order))
}

pub fn perform(paths: Paths, edit state: App, request: Request) {
  match request {
    :save_order => {
      state.notice = :info("Saved the order in {paths.job.display()}.")
      save_order(paths.job, edit state) catch e { state.notice = :warning("Not saved: {e}.") }
    }
    :write_sheet => {
      state.notice = :info("Wrote the crew's sheet to {paths.sheet.display()}.")
      write_sheet(paths, state) catch e { state.notice = :warning("Sheet not written: {e}.") }
    }
  }
}
