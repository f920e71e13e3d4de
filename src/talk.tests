// Compares the whole server with a plain model, which has both catalogs in memory and is written
// from the spec. The catalogs, their key, the order of their columns, the mix of their rows and the
// allowances are all generated, and so is the damage that makes a batch bad.
import json
import server/scenarios { wait, write_bytes }
import ./scenes/job { send_and_close, with_server }

// With so few values, generated catalogs often share a key, a field or a blank column.
table Value | cell: Str {
  empty     | ""
  space     | " "
  plain     | "x"
  awkward   | "é\"\\\n"
}

// These ranges sort one way as numbers, and another as text.
type Id = Int where 7 <= it <= 12
type Bin = Int where 9 <= it <= 10

data Item { name: Value, price: Value, seen: Value }

// What each night's export has in one place.
data Slot { id: Id, bin: Bin, shelf: Value, yesterday: Item?, today: Item? }

// A row's cells, by their columns' new names.
type Cells = Map<Text, Text>

fn Slot.cells(self, item: Item) -> Cells {
  Map.of_pairs([
    ("id", "{@id}"),
    ("bin", "{@bin}"),
    ("shelf", @shelf.cell),
    ("name", item.name.cell),
    ("price", item.price.cell),
    ("seen", item.seen.cell),
  ])
}

fn cell(row: Cells, column: Str) -> Text { row.get(column) else panic("a row has every column") }

// Each order of the names has a number.
fn arrange(take names: List<Text>, order: u16) -> List<Text> {
  var arranged = List<Text>(), choice = Int(order)
  while not names.is_empty() {
    left = names.size
    arranged.push(names.remove(choice % left))
    choice /= left
  }

  arranged
}

type KeySize = Int where 1 <= it <= 3

// How the two exports are laid out and sorted.
data Plan {
  old_order: u16,
  new_order: u16,
  key_order: u16,
  key_size: KeySize,
  is_id_numeric: Bool,
  is_bin_numeric: Bool,
}

fn Plan.columns(self, side: Str) -> List<Text> {
  order = if side == "old" { @old_order } else { @new_order }
  arrange(["id", "bin", "shelf", "name", "price", "seen"], order)
}

// The old export calls the name its title.
fn Plan.header(self, side: Str) -> List<Text> {
  @columns(side).map(name => if side == "old" and name == "name" { "title" } else { name })
}

fn Plan.key(self) -> List<Text> {
  copy arrange(["id", "shelf", "bin"], @key_order)[..@key_size]
}

fn Plan.numeric(self) -> List<Text> {
  @key().filter(name => (name == "id" and @is_id_numeric) or (name == "bin" and @is_bin_numeric))
}

fn Plan.compared(self) -> List<Text> {
  @columns("new").filter(name => name != "seen" and not @key().has(name))
}

// A row's key, spelled so that it sorts as plain text.
type Rank = List<Text>

fn Plan.rank(self, row: Cells) -> Rank {
  @key().map(name => cell(row, name).pad_start(if @numeric().has(name) { 2 } else { 0 }, '0'))
}

// One night's rows, one for each key, in key order.
fn Plan.export(self, slots: [Slot], side: Str) -> List<Cells> {
  var rows = Map<Rank, Cells>()
  for slot in slots {
    item = (if side == "old" { slot.yesterday } else { slot.today }) else continue
    rows[@rank(slot.cells(item))] = slot.cells(item)
  }

  rows.values().sorted_by(row => @rank(row))
}

// The compared fields under each key.
type Catalog = Map<Rank, Cells>

fn Plan.catalog(self, rows: [Cells]) -> Catalog {
  Map.of(rows, row => (@rank(row), Map.of(@compared(), name => (name, cell(row, name)))))
}

// A share is in millionths of the whole, so 25,000 is 2.5%. The last two cases are the shares on
// either side of what the batch does, which makes the fourth decimal place decide.
type Millionths = Int where 0 <= it <= 1_000_000
type WholePercent = Int where 0 <= it <= 100
type Share = whole(WholePercent) | exact(Millionths) | just_enough | just_too_little

fn Share.millionths(self, count: Int, whole: Int) -> Int {
  enough = if count == 0 { 0 } else { (count * 1_000_000).ceil_div(whole) }
  match self {
    :whole(percent) => percent * 10_000
    :exact(millionths) => millionths
    :just_enough => enough
    :just_too_little => max(enough - 1, 0)
  }
}

// How many rows may be missing from the end. Again, the last two cases are either side of the
// batch.
type Rows = Int where it >= 0
type Tail = unstated | exact(Rows) | just_enough | just_too_little

fn Tail.rows(self, olds: Catalog, news: Catalog) -> Int? {
  match self {
    :unstated => none
    :exact(rows) => rows
    :just_enough => lost_from_end(olds, news)
    :just_too_little => max(lost_from_end(olds, news) - 1, 0)
  }
}

fn lost_from_end(olds: Catalog, news: Catalog) -> Int {
  olds.count((key, _) => news.all((other, _) => other < key))
}

// What a job would like to ask of a column, if it's compared.
table Checked | column: Str {
  bin         | "bin"
  shelf       | "shelf"
  renamed     | "name"
  price       | "price"
}

data Wish {
  of: Checked,
  changed: Share?,
  blanked: Share?,
  placeholders: List<Value>,
  may_go_blank: Bool,
}

// One column's checks. The limits are in millionths.
data Settings {
  changed: Int? = none,
  blanked: Int? = none,
  placeholders: List<Text> = [],
  may_go_blank: Bool = false,
}

fn Wish.settings(self, olds: Catalog, news: Catalog) -> Settings {
  placeholders = @placeholders.map(value => copy value.cell)
  moved = movement(olds, news, @of.column, placeholders)
  Settings {
    placeholders,
    may_go_blank: @may_go_blank,
    changed: @changed.map(share => share.millionths(moved.changed, moved.kept)),
    blanked: @blanked.map(share => share.millionths(moved.blanked, moved.had_value)),
  }
}

fn percent(millionths: Int) -> Text {
  "{millionths / 10_000}.{(millionths % 10_000).zero_pad(4)}".trim_suffix(".0000")
}

fn Settings.json(self) -> Text {
  var settings = json.object()
  if @changed is some(limit) {
    settings = settings.raw("max_changed_percent", percent(limit))
  }

  if @blanked is some(limit) {
    settings = settings.raw("max_blanked_percent", percent(limit))
  }

  if not @placeholders.is_empty() { settings = settings.texts("placeholders", @placeholders) }
  if @may_go_blank { settings = settings.bool("may_go_blank", true) }
  settings.finish()
}

// What a setup allows.
data Terms {
  millionths: Int,
  tail: Int?,
  checks: Map<Text, Settings> = Map(),
  skips_repeats: Bool = false,
}

fn Terms.settings(self, column: Str) -> Settings { @checks.get(column) else Settings {} }

// One more column that's ignored. The old export's `fax` is renamed to `seen`.
table SpareColumn | side: Str | title: Str {
  old_seen        | "old"     | "seen"
  old_fax         | "old"     | "fax"
  old_unnamed     | "old"     | ""
  new_seen        | "new"     | "seen"
  new_unnamed     | "new"     | ""
}

data Spare { column: SpareColumn, at: u8, cells: [Value; 3] }

// Puts a text for each of that export's spare columns among a line's cells.
fn with_spares(
  take cells: List<Text>,
  side: Str,
  spares: [Spare],
  text: fn(Spare) -> Text,
) -> List<Text> {
  for spare in spares {
    if spare.column.side == side { cells.insert(Int(spare.at) % (cells.size + 1), text(spare)) }
  }

  cells
}

fn Plan.setup_line(self, terms: Terms, spares: [Spare]) -> Text {
  olds = with_spares(@header("old"), "old", spares, spare => spare.column.title)
  news = with_spares(@header("new"), "new", spares, spare => spare.column.title)
  columns = json.object()
    .texts("old", olds)
    .texts("new", news)
    .raw(
      "renamed",
      if olds.has("fax") { `{"title":"name","fax":"seen"}` } else { `{"title":"name"}` },
    )
    .texts("key", @key())
    .texts("numeric", @numeric())
    .texts("ignore", if olds.has("") or news.has("") { ["seen", ""] } else { ["seen"] })
  var setup =
    json.object().object("columns", columns).raw("max_removed_percent", percent(terms.millionths))
  if terms.tail is some(rows) { setup = setup.int("max_missing_from_end", rows) }
  var checks = json.object()
  for column, settings in terms.checks { checks = checks.raw(column, settings.json()) }
  if not terms.checks.is_empty() { setup = setup.object("checks", checks) }
  if terms.skips_repeats { setup = setup.bool("skip_repeats", true) }
  json.object().object("compare", setup).finish()
}

fn Plan.ready_line(self) -> Text {
  columns = json.object().texts("key", @key()).texts("compared", @compared())
  json.object().object("ready", columns).finish()
}

// Lines that are wrong wherever they come after the setup.
table Junk     | line: Str                               | code: Str {
  empty_line   | ""                                      | "bad_message"
  cut_off      | `{"new":["7",`                          | "bad_message"
  two_messages | `{"end":"old"}{"end":"new"}`            | "bad_message"
  two_members  | `{"end":"old","new":[]}`                | "bad_message"
  unknown_side | `{"end":"both"}`                        | "bad_message"
  number_cell  | `{"old":[7,"7","7","7","7","7"]}`       | "bad_message"
  null_cell    | `{"new":["7","7","7","7","7",null]}`    | "bad_message"
  second_setup | `{"compare":{"columns":{"old":["a"],"new":["a"],"key":["a"]},"max_removed_percent":100}}` | "bad_message"
  narrow_row   | `{"old":["7","7","7","7","7"]}`         | "bad_row"
  wide_row     | `{"new":["7","7","7","7","7","7","7"]}` | "bad_row"
}

type Message = row(side: Text, cells: Cells) | end(side: Text) | junk(Junk)

fn messages_of(side: Str, rows: [Cells]) -> List<Message> {
  rows.map(row => Message.row(side, row)) + [Message.end(side)]
}

// The spare cells vary with the message's position.
fn Plan.line(self, message: Message, spares: [Spare] = [], at: Size = 0) -> Text {
  match message {
    :row(side, row) => {
      cells = @columns(side).map(name => cell(row, name))
      json.object()
        .texts(side, with_spares(cells, side, spares, spare => spare.cells[at % 3].cell))
        .finish()
    }
    :end(side) => json.object().text("end", side).finish()
    :junk(junk) => junk.line
  }
}

// Takes a message from the first list for each true, and from the second for each false.
fn interleave(
  take first: List<Message>,
  take second: List<Message>,
  turns: [Bool],
) -> List<Message> {
  var mixed = List<Message>()
  for turn in turns {
    edit source = if turn { first } else { second }
    if not source.is_empty() { mixed.push(source.remove(0)) }
  }

  mixed + first + second
}

// Applies one reply as a job would, and returns its key. It has to fit the catalog and change it.
fn Plan.apply(self, edit catalog: Catalog, line: Str) -> Rank {
  reply = json.parse(line)
  [change] = reply.root().entries().list() else panic("a reply has one member")
  key_cells = change.value.at("key").decode<Cells>()
  expect key_cells.keys() == @key()
  key = @rank(key_cells)
  fields = change.value.at("fields")
  match change.name {
    "added" => {
      expect not catalog.has(key)
      catalog[key] = fields.decode<Cells>()
    }
    "removed" => expect catalog.swap_remove(key) == fields.decode<Cells>()
    else => {
      expect change.name == "changed" and fields.entries().count() > 0
      edit item = catalog.get(key) else panic("a changed row is in the old catalog")
      for field in fields.entries() {
        from = field.value.at("from").text()
        to = field.value.at("to").text()
        expect item.get(field.name) == from and from != to
        item[field.name] = to
      }
    }
  }

  key
}

fn has_value(row: Cells, column: Str, placeholders: [Text]) -> Bool {
  cell(row, column) != "" and cell(row, column) != " " and not placeholders.has(cell(row, column))
}

fn has_value_in(rows: [Cells], column: Str, placeholders: [Text]) -> Bool {
  rows.any(row => has_value(row, column, placeholders))
}

// What became of one column in the rows that both catalogs have.
data Movement { kept: Int, changed: Int, had_value: Int, blanked: Int }

fn movement(olds: Catalog, news: Catalog, column: Str, placeholders: [Text]) -> Movement {
  kept = olds.filter_map((key, before) => news.get(key).map(after => (copy before, copy after)))
  Movement {
    kept: kept.size,
    changed: kept.count(((before, after)) => cell(before, column) != cell(after, column)),
    had_value: kept.count(((before, _)) => has_value(before, column, placeholders)),
    blanked: kept.count(
      ((before, after)) => has_value(before, column, placeholders)
        and not has_value(after, column, placeholders)
    ),
  }
}

fn Plan.verdict_line(self, old_rows: [Cells], new_rows: [Cells], terms: Terms) -> Text {
  olds = @catalog(old_rows)
  news = @catalog(new_rows)
  removed = olds.keys().filter(key => not news.has(key))

  var warnings = List<Text>()
  from_end = lost_from_end(olds, news)
  if removed.size * 1_000_000 > olds.size * terms.millionths or from_end > (terms.tail else 100) {
    warnings.push(`{"cut_short":{"missing_from_end":N}}`.replace("N", "{from_end}"))
  }

  for column in @key() + @compared() {
    settings = terms.settings(column)
    if not settings.may_go_blank
        and has_value_in(old_rows, column, settings.placeholders)
        and not news.is_empty()
        and not has_value_in(new_rows, column, settings.placeholders) {
      warnings.push(json.object().text("blank_column", column).finish())
    }
  }

  var columns = json.object()
  for column in @compared() {
    settings = terms.settings(column)
    Movement { kept, changed, had_value, blanked } =
      movement(olds, news, column, settings.placeholders)
    if settings.changed is some(limit) and changed * 1_000_000 > kept * limit {
      warnings.push(json.object().text("too_many_changed", column).finish())
    }

    if settings.blanked is some(limit) and blanked * 1_000_000 > had_value * limit {
      warnings.push(json.object().text("too_many_blanked", column).finish())
    }

    if changed > 0 {
      counts = json.object().int("changed", changed).int("had_value", had_value)
      columns = columns.object(column, counts.int("blanked", blanked))
    }
  }

  rows = json.object()
    .int("old", olds.size)
    .int("new", news.size)
    .int("added", news.count((key, _) => not olds.has(key)))
    .int("removed", removed.size)
    .int("changed", olds.count((key, item) => news.has(key) and news.get(key) != item))
    .int("unchanged", olds.count((key, item) => news.get(key) == item))
  var closing = json.object()
    .bool("approved", warnings.is_empty())
    .raw_list("warnings", warnings)
    .object("rows", rows)
    .object("columns", columns)
  if terms.skips_repeats {
    repeats =
      json.object().int("old", old_rows.size - olds.size).int("new", new_rows.size - news.size)
    closing = closing.object("repeats", repeats)
  }

  json.object().object("verdict", closing).finish()
}

// Checks all the replies to a good batch.
fn Plan.expect_answer(self, replies: [Str], olds: [Cells], news: [Cells], terms: Terms) {
  expect replies[0] == @ready_line()

  var catalog = @catalog(olds)
  keys = replies[1..replies.size - 1].map(line => @apply(edit catalog, line))
  expect catalog == @catalog(news)
  expect keys == Set.of(keys).keys().sorted()
  expect replies[replies.size - 1] == @verdict_line(olds, news, terms)
}

fn Plan.request(self, terms: Terms, messages: [Message], spares: [Spare] = []) -> Text {
  lines = List.filled_by(messages.size, at => "{@line(messages[at], spares, at)}\n")
  "{@setup_line(terms, spares)}\n{lines.join("")}"
}

// A row is sent again `delay` lines later, or just before its export's next line if that's sooner.
data Repeat { at: u8, delay: u8 }

fn Repeat.apply(self, edit messages: List<Message>) {
  at = Int(@at) % messages.size
  :row(side, _) = messages[at] else return
  gap = messages[at + 1..].find_where(later => later is :row(of, _) | :end(of) and of == side)
    else panic("an export has an end")
  messages.insert(at + 1 + min(Int(@delay), gap), messages[at])
}

test "the server agrees with a plain model" (
  plan: Plan,
  slots: List<Slot>,
  share: Share,
  tail: Tail,
  wishes: List<Wish>,
  turns: List<Bool>,
  repeats: List<Repeat>,
  spares: List<Spare>,
) with scenarios {
  with_server(() => {
    olds = plan.export(slots, "old")
    news = plan.export(slots, "new")
    before = plan.catalog(olds)
    after = plan.catalog(news)
    terms = Terms {
      millionths: share.millionths(before.count((key, _) => not after.has(key)), before.size),
      tail: tail.rows(before, after),
      checks: Map.of(
        wishes.filter(wish => plan.compared().has(wish.of.column)),
        wish => (copy wish.of.column, wish.settings(before, after)),
      ),
    }

    messages = interleave(messages_of("old", olds), messages_of("new", news), turns)
    received = write_bytes("job", plan.request(terms, messages), 1s).bytes().utf8_lossy()
    plan.expect_answer(received.lines(), olds, news, terms)

    // Checks alter nothing but the verdict.
    unchecked = send_and_close(plan.request(Terms { ..terms, checks: Map() }, messages))
    expect unchecked.cut_text(`{"verdict"`).0 == received.cut_text(`{"verdict"`).0

    // Skipped repeats alter nothing but their own count, which ends the verdict.
    var repeated = copy messages
    for repeat in repeats { repeat.apply(edit repeated) }
    skipped = json.object()
      .int("old", repeated.count(message => message is :row("old", _)) - olds.size)
      .int("new", repeated.count(message => message is :row("new", _)) - news.size)
    skipping = Terms { ..terms, skips_repeats: true }
    counted = received.trim_suffix("}}\n") + `,"repeats":` + skipped.finish() + "}}\n"
    expect send_and_close(plan.request(skipping, repeated)) == counted

    // More ignored columns alter nothing, whatever names they share and whatever they hold.
    expect send_and_close(plan.request(terms, messages, spares)) == received
    expect send_and_close(plan.request(skipping, repeated, spares)) == counted
  })
}

// The cell that may differ when a row's key is sent twice running.
type Reissued = name | price | seen

// A row of one export whose cells are the column names of that export or of the other.
data Heading { is_in_old: Bool, is_of_old: Bool }

fn Heading.message(self, plan: Plan) -> Message {
  side = if @is_in_old { "old" } else { "new" }
  names = plan.header(if @is_of_old { "old" } else { "new" })
  columns = plan.columns(side)
  :row(side, Map.of_pairs(List.filled_by(columns.size, at => (copy columns[at], copy names[at]))))
}

// Positions wrap around the batch. Some damage leaves a good batch, such as losing a row.
type Damage =
  | swap(u8, u8)
  | repeat(u8, to: u8)
  | lose(u8)
  | insert(u8, Junk)
  | heading(u8, Heading)
  | pad_id(u8)
  | reissue(u8, Reissued, Value)

fn Damage.apply(self, plan: Plan, edit messages: List<Message>) {
  size = messages.size
  match self {
    :swap(first, second) => messages.swap(Int(first) % size, Int(second) % size)
    :repeat(at, to) => messages.insert(Int(to) % size, messages[Int(at) % size])
    :lose(at) => _ = messages.remove(Int(at) % size)
    :insert(at, junk) => messages.insert(Int(at) % size, :junk(junk))
    :heading(at, heading) => messages.insert(Int(at) % size, heading.message(plan))
    :pad_id(at) => if edit messages[Int(at) % size] is :row(_, row) {
      row["id"] = "0{cell(row, "id")}"
    }
    :reissue(at, column, value) => if messages[Int(at) % size] is :row(side, row) {
      var second = copy row
      second[column.name] = value.cell
      messages.insert(Int(at) % size + 1, :row(side, second))
    }
  }
}

type Outcome =
  | good(olds: List<Cells>, news: List<Cells>)
  | refused(code: Text, line: Int)
  | unfinished(ended: Set<Text>)

// What should come of a batch. Its first line is the setup, and nothing is read after both ends.
// A good batch's rows include its repeats.
fn Plan.outcome(self, terms: Terms, messages: [Message]) -> Outcome {
  var olds = List<Cells>(), news = List<Cells>(), ended = Set<Text>()
  for at, message in messages {
    line = at + 2
    match message {
      :junk(junk) => return :refused(junk.code, line)
      :end(side) => if not ended.add(side) { return :refused("bad_message", line) }
      :row(side, row) => {
        if @columns(side).map(name => cell(row, name)) == @header(side)
            or @numeric()
              .any(name => cell(row, name).starts_with("0") or cell(row, name).to_u64() is none) {
          return :refused("bad_row", line)
        }

        if ended.has(side) { return :refused("bad_message", line) }
        edit rows = if side == "old" { olds } else { news }
        if rows.any(earlier => @rank(earlier) > @rank(row)) {
          return :refused("out_of_order", line)
        }

        for twin in rows.filter(earlier => @rank(earlier) == @rank(row)) {
          if not terms.skips_repeats
              or @compared().any(name => cell(twin, name) != cell(row, name)) {
            return :refused("duplicate_key", line)
          }
        }

        rows.push(row)
      }
    }

    if ended.size == 2 { return :good(olds, news) }
  }

  :unfinished(ended)
}

// Checks that the replies end with their only error and have no verdict. Returns its code and line.
fn error_in(replies: [Str]) -> (Text, Int?) {
  expect not replies.any(line => line.starts_with(`{"verdict"`))
  expect replies.count(line => line.starts_with(`{"error"`)) == 1
  closing = json.parse(replies[replies.size - 1])
  (closing.at("error").at("code").text(), closing.at("error").at("line").opt_int())
}

fn Plan.messages(self, slots: [Slot], turns: [Bool]) -> List<Message> {
  interleave(
    messages_of("old", @export(slots, "old")),
    messages_of("new", @export(slots, "new")),
    turns,
  )
}

test "a damaged batch is refused at its first bad line, and never gets a verdict" (
  plan: Plan,
  slots: List<Slot>,
  turns: List<Bool>,
  damage: Damage,
) with scenarios {
  with_server(() => {
    var messages = plan.messages(slots, turns)
    damage.apply(plan, edit messages)

    // Any share may be removed, so only the damage stands between this batch and a verdict.
    terms = Terms { millionths: 1_000_000, tail: none, skips_repeats: each(false, true) }
    reply = write_bytes("job", plan.request(terms, messages), 1s)
    received = reply.bytes().utf8_lossy()
    match plan.outcome(terms, messages) {
      :good(olds, news) => plan.expect_answer(received.lines(), olds, news, terms)
      :refused(code, line) =>
        expect error_in(received.lines()) == (code, line) and reply.is_closed()
      :unfinished(_) => {
        expect not reply.is_closed()
        wait(60s)
        everything = received + write_bytes("job", "", 1s).bytes().utf8_lossy()
        expect error_in(everything.lines()) == ("idle", none)
      }
    }
  })
}

// How much a job sends of the line at which it stops.
type Rest = nothing | bytes(u8) | all_but_the_ending

fn Rest.of_line(self, line: [u8]) -> [u8] {
  match self {
    :nothing => []
    :bytes(count) => line.first_items(count)
    :all_but_the_ending => line
  }
}

test "wherever a job stops, it gets the replies to its whole lines, and one closing message" (
  plan: Plan,
  slots: List<Slot>,
  turns: List<Bool>,
  damage: Damage?,
  stop: u8,
  rest: Rest,
) with scenarios {
  with_server(() => {
    var messages = plan.messages(slots, turns)
    if damage is some(harm) { harm.apply(plan, edit messages) }
    count = Int(stop) % messages.size
    terms = Terms { millionths: 1_000_000, tail: none, skips_repeats: each(false, true) }
    whole = plan.request(terms, messages[..count])
    part = rest.of_line(plan.line(messages[count]))

    // The tests above check what a job that stays is told.
    so_far = write_bytes("stays", whole, 1s).bytes().utf8_lossy()
    received = send_and_close(concat([whole, part]))
    if plan.outcome(terms, messages[..count]) is :unfinished(ended) {
      expect received.starts_with(so_far) and received.count("\n") == so_far.count("\n") + 1
      message = json.parse(received[so_far.size..]).at("error").at("message").text()
      if part.is_empty() {
        expect error_in(received.lines()) == ("unfinished", none)
        expect ["old", "new"].all(side => message.contains(side) != ended.has(side))
      } else {
        expect error_in(received.lines()) == ("unfinished", count + 2)
        expect message.contains("line ending is missing")
      }
    } else {
      expect received == so_far
    }
  })
}

test "a job that sends anything but a setup gets just an error" (first: u8, others: List<u8>)
    with scenarios {
  with_server(() => {
    received = send_and_close(concat([[first], others]))
    code = if first == '\n' or others.has('\n') { "bad_message" } else { "unfinished" }
    expect received.count("\n") == 1 and error_in(received.lines()) == (code, 1)
  })
}
