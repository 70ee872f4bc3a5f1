// The command line, and the only code that touches files.
import cli
import io
import system
import unicode
import ./book { Book, Texts }
import ./book_file
import ./collection
import ./draft
import ./lines
import ./naming
import ./phrase
import ./report
import ./search
import ./stats

// No file is written, moved or removed except by a change to the book.
claim never uses files except [files.read, change_book]

// Console can't fail, so output that it lost wouldn't be reported as other failures are. The calls
// of `cli` are let off because they could print the help with it, but `main` never has them do so.
claim never uses Console except [cli.read, cli.report, io.with_stdout]

// Keeps Vietnamese recipes, and finds phrases in them with or without their accents.
data Options {
  book: cli.File?,  // where the recipes are kept (default: recipes.book)
  command: Command,
}

type Command =
  | add(files: Files, Add)    // add recipes, each named after its file
  | find(words: Words, Find)  // find a phrase, typed with any of its marks
  | list                      // list the recipes' names
  | show(name: Text, Show)    // print a recipe exactly as it was written
  | draft(name: Text, Draft)  // print a recipe with its missing marks, guessed from the others
  | remove(name: Text)        // remove a recipe for good
  | stats                     // show how much room the syllables and their accents take

type Files = List<cli.FileOrDash> where it.size > 0
type Words = List<Text> where it.size > 0
type Line = Int where it >= 1

data Add {
  name: Text?,    // use this name instead, as you must for standard input (-)
  replace: Bool,  // write over a recipe that has the same name
}

data Find {
  limit: Size?,  // show at most N passages of each sort
}

data Show {
  line: Line = 1,  // start at this line, as find gives it
}

data Draft {
  why: Bool,  // list the votes behind each guess instead
}

Options is cli.Cli { book as "-b --book FILE", command as "COMMAND" }
Add is cli.Cli { name as "--name NAME" }
Find is cli.Cli { limit as "-n --limit N" }
Show is cli.Cli { line as "--line N" }

// The command can't be done, for a reason that's worded for the user.
data Refused { message: Text }

data NothingFound {}

fn main() -> u8 {
  // If `cli` printed the help, a full disk would end the program with 101 and not with 2.
  options = cli.read<Options>("recipes", prints_help: false) catch stop {
    return if stop.reason is :help { print_help(stop) } else { cli.report(stop) }
  }

  path: Path = if options.book is some(file) { file.path() } else { "recipes.book" }
  run(path, options.command) catch e {
    message: Text = match e {
      NothingFound(_) => return io.report(1, "recipes: no recipe has that phrase")
      phrase.BadPhrase(problem) => problem.message
      Refused(refused) => refused.message
      io.Error(error) => error.unquoted()
      book_file.NotABook(_) => "{path.display()} isn't a recipe book"
      book.Damaged(_) => "{path.display()} is damaged, and has been left as it is"
      collection.NoSuchName(missing) => "there's no recipe named {missing.name}"
      collection.NameTaken(taken) =>
        "there's already a recipe named {taken.name}. Use --replace, or give this one a --name"
      collection.WouldEmpty(kept) => "there's already a recipe named {kept.name}, "
        + "and even --replace won't swap it for an empty text"
    }

    return report_failure(message)
  }

  0
}

fn print_help(request: cli.Error) -> u8 {
  print(request.help.map(line => "{line}\n").join("")) catch e {
    return report_failure(e.unquoted())
  }

  0
}

fn report_failure(message: Str) -> u8 { io.report(2, "recipes: {system.unquoted_line(message)}") }

// All output goes through here, and fails if it can't be written.
fn print(text: Str) { io.with_stdout(write => write(text)) }

fn run(path: Path, command: Command) {
  // With the claim at the top of this file, drafting writes to no file at all.
  claim if command is :draft(_, _) { change_book never called }

  match command {
    :add(files, options) => add(path, files, options)
    :find(words, options) => find(load(path), words, options)
    :list => list(load(path))
    :show(name, options) => show(load(path), name, options)
    :draft(name, options) => print_draft(load(path), name, options)
    :remove(name) => remove(path, name)
    :stats => print_stats(read_book_file(path))
  }
}

fn load(path: Path) -> Book { book_file.decode(read_book_file(path)) }

fn read_book_file(path: Path) -> List<u8> {
  io.read(path) catch io.Error { reason: :missing, .. } {
    fail Refused { message: "there's no book at {path.display()}. Adding a recipe starts one" }
  }
}

// Every change goes through here. Runs take turns, and the file is replaced whole or not at all.
fn change_book(path: Path, change: collection.Change) {
  claim never uses files except [io.update]
  claim io.update.calls.size == 1

  io.update(path, saved => {
    // A file that doesn't read as a book is never written over.
    claim if succeeds and saved is some(file) { book_file.decode(file) succeeds }

    // What's saved has passed the check before a save.
    claim if succeeds { last book_file.encode returned checked and result == checked }

    // The file that's saved has this change, and every other recipe as the old file had it.
    claim if succeeds {
      texts_in(saved) returns was and texts_in(result) returns now and change.leads(was, now)
    }

    // Whatever the change is, a recipe that has words is never replaced by a text that has none.
    claim if succeeds {
      texts_in(saved) returns was
        and texts_in(result) returns now
        and collection.keeps_words(was, now)
    }

    var texts = texts_in(saved)
    change.apply(edit texts)
    book_file.encode(texts)
  })
}

fn texts_in(saved: [u8]?) -> Texts {
  claim if succeeds and saved is some(file) {
    book_file.decode(file) returns book and book.texts() returns texts and result == texts
  }

  if saved is some(file) { book_file.decode(file).texts() } else { Texts() }
}

fn add(path: Path, files: Files, options: Add) {
  var added = Texts()
  for file in files {
    // A file is read before it's named, so that a book is refused as one whatever it's called.
    // Standard input is read after, so that nobody types in a recipe only to have its name refused.
    from_file = if file.file() is none { none } else { read_recipe(file) }
    name = name_for(file, options)
    if added.has(name) {
      fail Refused { message: "two of those files would both be named {name}" }
    }

    contents = from_file else read_recipe(file)
    added[name] = contents.into_text()
      else fail Refused { message: "{file.text()} isn't UTF-8 text. Save it as UTF-8 first" }
  }

  change_book(path, :add(added, options.replace))
  print(added.map((name, _) => "added {name}\n").join(""))
}

// A book gets no other advice, and least of all to convert it to UTF-8, which would ruin it.
fn read_recipe(file: cli.FileOrDash) -> List<u8> {
  contents = io.reader_or_stdin(file.path()).read_all()
  if book_file.begins_as_book(contents) {
    fail Refused { message: "{file.text()} is a recipe book, not a recipe. Leave it out" }
  }

  contents
}

fn name_for(file: cli.FileOrDash, options: Add) -> Text {
  if options.name is none and file.file() is none {
    fail Refused { message: "a recipe from standard input needs a --name" }
  }

  naming.name_from(options.name else naming.file_stem(file.text()))
    else fail Refused { message: "{file.text()} needs a --name that's one line of visible text" }
}

fn find(book: Book, words: Words, options: Find) {
  // From a terminal with another encoding, a marked letter would otherwise pass for punctuation.
  typed = system.raw_name_bytes(words.join(" ")).into_text()
    else fail Refused { message: "the phrase isn't UTF-8. Check the terminal's encoding" }
  found = search.find(book, phrase.parse(typed), options.limit else system.no_limit)
  if found.is_empty() { fail NothingFound {} }
  print(report.findings(found))
}

fn list(book: Book) {
  print(book.recipes.keys().sorted().map(name => "{name}\n").join(""))
}

fn name_meant(book: Book, given: Str) -> Text {
  names = naming.names_meant(unicode.nfc(given), book.recipes.keys())
  name = names.first() else fail collection.NoSuchName { name: given }
  if names.size > 1 {
    fail Refused { message: "{given} could be {names.join(" or ")}" }
  }

  name
}

fn show(book: Book, given: Str, options: Show) {
  name = name_meant(book, given)
  text = book.unpack(book.recipes[name]).text()
  rest = lines.from_line(text, options.line)
    else fail Refused { message: "{name} has no line {options.line}" }
  print(rest)
}

fn print_draft(book: Book, given: Str, options: Draft) {
  name = name_meant(book, given)

  // The texts are split afresh, so an older book's syllables start and end where they should.
  texts = book.texts()
  drafted = draft.of(name, texts)
  print(if options.why { report.reasons(drafted) } else { drafted.text() })
}

fn remove(path: Path, given: Str) {
  name = unicode.nfc(given)
  change_book(path, :remove(name))
  print("removed {name}\n")
}

fn print_stats(file: [u8]) { print(stats.describe(book_file.decode(file), file.size)) }
