// The `run` command: reads and writes from standard input, with moves going on between them.
import io
import printf
import ./engine { Engine, Outcome }
import ./page_files { max_page_bytes }
import ./report
import ./store { Refusal }

pub table Flaw  | message: Str {
  not_a_request | "isn't \"read PAGE\" or \"write PAGE TEXT\""
  cut_short     | "is a write with no newline, so it may have been cut short"
}

pub data BadRequest { line_number: Int, flaw: Flaw }

type Request = read(page: Int) | write(page: Int, contents: [u8])

// A line is "read PAGE" or "write PAGE TEXT".
fn parse_request(line: [u8]) -> Request? {
  (verb, operands) = line.cut(' ')
  (number, text) = (try operands).cut(' ')
  page = try number.to_int()
  if verb == "read" and text is none { return :read(page) }
  if verb == "write" { return :write(page, text else []) }
  none
}

// This is ample for a full page and the words before it.
const max_line_bytes = 2 * max_page_bytes

data Line { text: List<u8>, has_newline: Bool }

fn next_line(edit input: io.Reader) -> Line? {
  has_newline = is_newline_ahead(edit input)
  text = input.read_line(max_line_bytes) catch io.Error { reason: :too_large, .. } {
    fail Refusal.too_long
  }

  Line { text: try text, has_newline }
}

// `read_line` doesn't say how its line ended, so this looks first. It waits for no later line.
fn is_newline_ahead(edit input: io.Reader) -> Bool {
  while not input.buffered().has('\n') {
    seen = input.buffered().size
    if seen > max_line_bytes or input.fill(seen + 1) == seen { return false }
  }

  true
}

pub fn run(folder: Path) {
  var opened = engine.open(folder)
  answer_all(edit opened) catch e {
    // If only the request was at fault, a swap mustn't be left half made.
    if e is not io.Error(_) and not opened.store.is_unsettled { finish(edit opened) }
    fail e
  }

  finish(edit opened)
}

fn answer_all(edit opened: Engine) {
  var input = io.stdin(), line_number = 0
  while next_line(edit input) is some(Line { text, has_newline }) {
    line_number += 1
    if text.trim().is_empty() { continue }
    if not has_newline and text.cut(' ').0 == "write" {
      fail BadRequest { line_number, flaw: :cut_short }
    }

    request = parse_request(text) else fail BadRequest { line_number, flaw: :not_a_request }
    answer(edit opened, request)
    if opened.work() is some(outcome) { explain(opened, outcome) }
  }
}

fn finish(edit opened: Engine) {
  for outcome in opened.settle() { explain(opened, outcome) }
}

// Each answer is sent at once, since the caller may be waiting for it.
fn answer(edit opened: Engine, request: Request) {
  claim before io.write_stdout { request is :read(_) or Engine.write returned _ }
  claim before Engine.write(_, page, contents) { request == :write(page, contents) }
  claim Engine.read.calls.size + Engine.write.calls.size <= 1

  match request {
    :read(page) => {
      text = printf.replace_control_chars(opened.read(page).utf8_lossy())
      io.write_stdout("read {page} {text}\n")
    }
    :write(page, contents) => {
      opened.write(page, contents)
      io.write_stdout("wrote {page}\n")
    }
  }
}

fn explain(opened: Engine, outcome: Outcome) {
  io.write_stdout("{report.outcome(opened.layout(), outcome)}\n")
}
