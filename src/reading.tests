// Reads the figures out of a printed report. It insists on the report's wording, and leaves it to
// printed.tests to say whether the figures are true.

// The paragraph on a suggested jackpot. Amounts are in cents, and chances are as they're printed.
pub data Advice {
  seed: Int,
  largest: Int,
  rounded_to: Int?,
  no_multiple_of: Int?,
  limit: Text,
  chance: Text,
  worst_loss: WorstLoss?,
  smaller: Warning?,
  larger: Warning?,
}

pub data WorstLoss { amount: Int, week: Int }

// From `bottom` to `top` is called safe, and `risky` has this chance of a loss.
pub data Warning { bottom: Int, top: Int, risky: Int, chance: Text }

// The paragraph that says NONE.
pub data NoAdvice { limit: Text, chance: Text }

pub fn read_advice(paragraph: Str) -> Advice {
  var lines = Lines(paragraph)
  var seed = 0, largest = 0, rounded_to: Int? = none, no_multiple_of: Int? = none
  if lines.read_if("SUGGESTED OPENING JACKPOT: _") is some([suggested]) {
    figures = lines.read("The largest affordable is _, and you asked for a multiple of _.")
    seed = cents(suggested)
    largest = cents(figures[0])
    rounded_to = cents(figures[1])
  } else {
    largest = cents(lines.read("LARGEST AFFORDABLE OPENING JACKPOT: _")[0])
    seed = largest
    no_multiple_of = lines.read_if(
      "No multiple of _ above $0.00 is affordable, so this isn't rounded."
    ).map(figures => cents(figures[0]))
  }

  limit = lines.read("Your limit on the chance of an overall loss is _%.")[0]
  chance = lines.read("With this jackpot, the chance is _.")[0]
  worst_loss = lines.read_worst_loss()
  smaller = lines.read_warning("a smaller jackpot draws a different crowd, and isn't always safer.")
  if smaller is none {
    _ = lines.read(
      if seed == 0 {
        "The jackpot has to start empty."
      } else {
        "Every smaller opening jackpot is within the limit too."
      }
    )
  }

  larger = lines.read_warning("a jackpot between this one and the largest isn't always affordable.")
  expect lines.unread.is_empty()
  Advice { seed, largest, rounded_to, no_multiple_of, limit, chance, worst_loss, smaller, larger }
}

// This is none if the paragraph suggests a jackpot.
pub fn read_no_advice(paragraph: Str) -> NoAdvice? {
  var lines = Lines(paragraph)
  _ = try lines.read_if("LARGEST AFFORDABLE OPENING JACKPOT: NONE")
  limit = lines.read("No opening jackpot keeps the chance of an overall loss within _%.")[0]
  chance = lines.read("Starting from $0.00, it is _.")[0]
  expect lines.unread.is_empty()
  NoAdvice { limit, chance }
}

type Lines { unread: List<Text> }

fn Lines.new(text: Str) -> Lines { Lines { unread: text.lines().map(line => copy line) } }

fn Lines.read_worst_loss(edit self) -> WorstLoss? {
  if @read_if("At worst you lose nothing.") is not none { return none }
  figures = @read("At worst you lose _, if the season ends in week _.")
  WorstLoss { amount: cents(figures[0]), week: week_number(figures[1]) }
}

fn Lines.read_warning(edit self, reason: Str) -> Warning? {
  _ = try @read_if("Take care: {reason}")
  safe = @read("Anything from _ to _ is within the limit,")
  risky = @read("but at _ the chance is _.")
  Warning { bottom: cents(safe[0]), top: cents(safe[1]), risky: cents(risky[0]), chance: risky[1] }
}

fn Lines.read(edit self, wording: Str) -> List<Text> {
  @read_if(wording) else panic("expected \"{wording}\" at the start of {@unread}")
}

// Reads the next line only if it has this wording.
fn Lines.read_if(edit self, wording: Str) -> List<Text>? {
  figures = try blanks_in(try @unread.first(), wording)
  @unread.remove(0)
  figures
}

// What the text has in place of each _ of the wording, if it has that wording.
pub fn blanks_in(text: Str, wording: Str) -> List<Text>? {
  (start, later) = wording.cut('_')
  rest = try text.strip_prefix(start)
  ending = later else return if rest.is_empty() { List<Text>() } else { none }
  (between, more) = ending.cut('_')
  blank = if more is none { try rest.strip_suffix(between) } else { rest.cut_text(between).0 }
  var blanks = try blanks_in(rest[blank.size..], ending)
  blanks.insert(0, blank)
  blanks
}

pub fn week_number(text: Str) -> Int {
  week = text.to_int() else panic("{text} isn't a week")
  expect text == "{week}"
  week
}

// The words that follow `label` on its line.
pub fn after(text: Str, label: Str) -> List<Str> {
  from text

  after_text(text, label).cut('\n').0.words().list()
}

pub fn after_text(text: Str, label: Str) -> Str {
  from text

  text.cut_text(label).1 else panic("the report has no \"{label}\"")
}

pub fn cents(dollars: Str) -> Int {
  if dollars.strip_prefix("-") is some(owed) { return -cents(owed) }
  hundredths((dollars.strip_prefix("$") else panic("{dollars} isn't in dollars")).replace(",", ""))
}

pub fn hundredths(number: Str) -> Int {
  expect number.cut('.').1?.size == 2
  number.replace(".", "").parse_digits(10) else panic("{number} isn't a number")
}
