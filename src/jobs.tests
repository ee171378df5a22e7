// Takes a job's text as far through the program as a test needs, without running main.
import ./app { App }
import ./job_file
import ./order { Order }
import ./sheet

pub fn order_of(text: Str) -> Order { Order(job_file.parse(text)) }

pub fn open(text: Str) -> App { App(order_of(text), text) }

pub fn sheet_of(text: Str) -> Text { sheet.text(order_of(text)) }
