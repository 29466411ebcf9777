// Reads the command's two formats: a plan in JSON, and workers' events in CSV.
import csv
import json
import time { Date }
import unicode
import ./pension/histories { Event, EventKind }
import ./pension/plans { Hours, Plan }

// Unknown names are refused, since a misspelled break rule would otherwise be turned off.
pub fn parse_plan(text: Str) -> Plan { json.decode_strict<Plan>(text) }

type WorkerName = Text where not is_blank(it), "can't be blank"
type EventName = birth | hire | rehire | leave | hours | termination | disability | death

data Line { worker: WorkerName, date: Date, event: EventName, hours: Hours? }
Line is csv.Csv

pub data MissingColumn { name: Text }

pub MissingColumn is Shown {
  fn text(self) -> Text { "the first line has to name the column {@name}" }
}

pub data MisplacedHours { line: Int }

pub MisplacedHours is Shown {
  fn text(self) -> Text {
    "line {@line}: give hours for the events hours and leave, and for no others"
  }
}

pub data AmbiguousHours { line: Int }

pub AmbiguousHours is Shown {
  fn text(self) -> Text {
    "line {@line}: hours can't have three digits after the point, since 1.500 may mean 1500 or 1.5"
  }
}

pub data LineBreakInCell { line: Int }

pub LineBreakInCell is Shown {
  fn text(self) -> Text {
    "line {@line}: a record has to be one line, but a quoted cell has a line break in it"
  }
}

// Returns each worker's events, with the workers in the order that they first appear.
pub fn parse_events(text: Str) -> Map<Text, List<Event>> {
  var by_worker = Map<Text, List<Event>>(), reader = reader_after_header(text)
  while next_record(edit reader) {
    (name, event) = decode_record(reader)
    add_event(edit by_worker, name, event)
  }

  by_worker
}

// Checks the header, and returns a reader of the records that follow it.
fn reader_after_header(text: Str) -> csv.Reader {
  // The header has to be one line too. A named reader takes it unchecked, and if it fails, doesn't
  // say on which line the header began. So a plain reader has to look at it first.
  var plain_reader = csv.reader(text, ',')
  _ = next_record(edit plain_reader)

  reader = csv.named_reader(text, ',')
  for name in csv.column_names<Line>() {
    if not reader.names.has(name) { fail MissingColumn { name } }
  }

  reader
}

const line_breaks = ascii_set("\r\n")

// CSV lets a quoted cell run over several lines, so a stray quote could swallow later records.
fn next_record(edit reader: csv.Reader) -> Bool {
  has_record = reader.next() catch e {
    // If the mistake is on a later line than the record began on, a line break came first.
    if e.line > reader.line { fail LineBreakInCell { line: reader.line } }
    fail e
  }

  if has_record and reader.row.any(cell => cell.bytes.find_in(line_breaks) is not none) {
    fail LineBreakInCell { line: reader.line }
  }

  has_record
}

// Checks the cells of the reader's record, and returns its name as it was typed, and its event.
fn decode_record(reader: csv.Reader) -> (Text, Event) {
  line = reader.decode<Line>(csv.RecordOptions { trim_cells: true })
  kind = line.kind() else fail MisplacedHours { line: reader.line }
  if reader.get("hours") is some(written) and has_three_places(written) {
    fail AmbiguousHours { line: reader.line }
  }

  (line.worker, Event { date: line.date, kind })
}

fn Line.kind(self) -> EventKind? {
  if (@hours is not none) != (@event is :hours | :leave) { return none }
  match @event {
    :birth => :birth
    :hire => :hire
    :rehire => :rehire
    :leave => :leave(try @hours)
    :hours => :hours(try @hours)
    :termination => :termination
    :disability => :disability
    :death => :death
  }
}

fn has_three_places(number: Str) -> Bool {
  (_, fraction) = number.trim().cut('.')
  fraction?.size == 3
}

fn add_event(edit by_worker: Map<Text, List<Event>>, typed_name: Str, event: Event) {
  // Most records repeat a name that's known to be plain, and looking it up is quicker.
  if edit by_worker.get(typed_name) is some(events) {
    events.push(event)
  } else {
    by_worker.get_or_insert(plain_name(typed_name), []).push(event)
  }
}

// No kind of space, invisible mark or encoding of an accent may split one worker's history in two.
// The marks go first, since one may stand between two spaces, or between a letter and its accent.
fn plain_name(typed: Str) -> Text {
  visible = unicode.split_where(typed, c => is_invisible(c)).join("")
  unicode.nfc(unicode.words(visible).join(" "))
}

fn is_blank(name: Str) -> Bool { name.chars.all(c => c.is_space() or is_invisible(c)) }

// A soft hyphen, a zero-width space, a mark of direction, a word joiner or a byte-order mark.
fn is_invisible(c: Char) -> Bool {
  c is '\u{ad}' | '\u{200b}' | '\u{200e}' | '\u{200f}' | '\u{2060}' | '\u{feff}'
}
