// Generated logs, and a slow model of what they mean. The model follows README.md, looks backward
// from each time where the program plays forward, and calls none of the program's code.

// There are few of everything, so that steps often meet.
pub type Raw = Int where -1 <= it <= 2
pub type Second = Int where 0 <= it <= 59
pub type Name = a | b | c
pub type Book = one | two
pub type Entry = omitted | unknown | current(Raw) | stale(Raw)

pub type Line =
  | change(Name, Raw)
  | refresh(Book, Entry, Entry)
  | empty_refresh
  | loss
  | switch(Book)
  | end

// A step that waits comes two seconds after the one before, so there are times between records.
pub data Step { waits: Bool, line: Line }
pub type Steps = List<Step> where it.size <= 28

// The two dictionaries share channel b, with another position and another meaning.
const definitions = """
  dictionary one
  channel a scale=10 offset=100 unit=mm
  channel b 0=off 1=on
  dictionary two
  channel b offset=5
  channel c scale=1.0 offset=1

  """

fn Book.channels(self) -> [Name; 2] {
  if self is :one { [:a, :b] } else { [:b, :c] }
}

fn shown(book: Book, name: Name, raw: Int) -> Text {
  match (book, name) {
    (:one, :a) => "{raw * 10 + 100}"
    (:one, _) => if raw == 0 { "off" } else if raw == 1 { "on" } else { "undefined({raw})" }
    (:two, :b) => "{raw + 5}"
    (:two, _) => "{raw + 1}.0"
  }
}

pub fn stamp(second: Int) -> Text { "2027-01-07T10:00:{second.zero_pad(2)}.000Z" }

pub type Model { lines: List<(Int, Line)> }

// A change that names no channel in force is left out. The reader's tests show that it's refused.
pub fn Model.new(steps: [Step]) -> Model {
  var model = Model { lines: [] }, second = 1
  for step in steps {
    if step.waits { second += 2 }
    if step.line is :change(name, _)
        and not (model.book_at(second) is some(book) and book.channels().has(name)) {
      continue
    }

    model.lines.push((second, step.line))
  }

  model
}

pub fn Model.text(self) -> Text {
  var text: Text = definitions
  for (second, line) in @lines {
    rest = match line {
      :change(name, raw) => "change {name.name}={raw}"
      :refresh(book, first, last) => {
        names = book.channels()
        "refresh {book.name} {word(names[0], first)} {word(names[1], last)}"
      }
      :empty_refresh => "refresh -"
      :loss => "loss"
      :switch(book) => "switch {book.name}"
      :end => "end"
    }

    text.add("{stamp(second)} {rest}\n")
  }

  text
}

fn word(name: Name, entry: Entry) -> Text {
  match entry {
    :omitted => ""
    :unknown => "{name.name}=?"
    :current(raw) => "{name.name}={raw}"
    :stale(raw) => "{name.name}={raw}@{stamp(0)}"
  }
}

fn Model.book_at(self, now: Int) -> Book? {
  for (second, line) in @lines.reversed() {
    if second > now { continue }
    match line {
      :refresh(book, _, _) | :switch(book) => return book
      :empty_refresh | :end => return none
      :change(_, _) | :loss => {}
    }
  }

  none
}

// Finds the channel's latest report, and the first loss that followed it.
fn Model.status_at(self, now: Int, book: Book, name: Name) -> Text {
  var entry = Entry.unknown, lost_at: Int? = none
  for (second, line) in @lines.reversed() {
    if second > now { continue }
    match line {
      :loss => lost_at = second
      :change(changed, raw) => if changed == name {
        entry = :current(raw)
        break
      }
      :refresh(_, first, last) => {
        entry = if name == book.channels()[0] { first } else { last }
        break
      }
      :switch(_) | :empty_refresh | :end => break
    }
  }

  match (entry, lost_at) {
    (:omitted | :unknown, _) => "unknown,,,"
    (:current(raw), none) => "current,{shown(book, name, raw)},,"
    (:current(raw), some(second)) => "stale,,{shown(book, name, raw)},{stamp(second)}"
    (:stale(raw), _) => "stale,,{shown(book, name, raw)},{stamp(0)}"
  }
}

// The CSV table for each second from `first` to `last`.
pub fn Model.csv(self, first: Int, last: Int) -> Text {
  var text = "time,dictionary,channel,unit,status,value,last_value,lost_at\n"
  for now in first..=last {
    book = @book_at(now) else {
      text.add("{stamp(now)},,,,unknown,,,\n")
      continue
    }

    for name in book.channels() {
      unit = if name is :a { "mm" } else { "" }
      text.add("{stamp(now)},{book.name},{name.name},{unit},{@status_at(now, book, name)}\n")
    }
  }

  text
}
