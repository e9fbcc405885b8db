// The command that drives the engine. Each run makes one commit, or reads one.
import cli
import io
import system
import ./audit
import ./batch { BadLine, Outcome, Summary }
import ./books { Books }
import ./names { Name, PlainName }
import ./percent { Percent }
import ./register { Refusal, Regrouping }
import ./reports
import ./storage/damage { Damage }
import ./storage/journal { Uncertain }
import ./storage/page_file { Full }
import ./storage/pager { CacheSize, FolderProblem, Pager }

// No record is written without the ledger's knowing.
claim never uses pager.Pager.set_word except [
  Books.add_company,
  Books.add_stake,
  Books.remove_stake,
  Books.set_size,
  Books.add_group,
  Books.remove_group,
  Books.set_group,
  Books.reorder,
  Books.count_stake,
  Books.uncount_stake,
]

// A command uses one store throughout. It finds a folder by its path once at most, and reaches no
// file but through that folder, apart from a list of trades.
claim before io.Folder.open_to_read(_) { has_opened_no_folder() }
claim before io.Folder.open_to_edit(_) { has_opened_no_folder() }
claim before io.Folder.open_or_create(_) { has_opened_no_folder() }

claim never uses files except [
  io.reader_or_stdin,
  io.Reader.read_all,
  io.Folder.open_to_read,
  io.Folder.open_to_edit,
  io.Folder.open_or_create,
  io.Folder.lock,
  io.Folder.exists,
  io.Folder.stat,
  io.Folder.read,
  io.Folder.save,
  io.Folder.open,
  io.Folder.open_to_write,
  io.File.size,
  io.File.read_exact,
  io.File.write_at,
  io.File.resize,
  io.File.sync,
  system.Disk.lock,
  system.Disk.is_locked,
]

spec fn has_opened_no_folder() -> Bool {
  not io.Folder.open_to_read called
    and not io.Folder.open_to_edit called
    and not io.Folder.open_or_create called
}

// Keeps companies that own one another in groups. STORE is a folder.
data Options {
  cache_pages: CacheSize = 65_536,  // keep at most N pages of 4 KB in memory
  command: Command,
}

type Command =
  | init(store: cli.File)  // make an empty store
  // record a stake, or add to it
  | buy(store: cli.File, owner: PlainName, company: PlainName, percent: Percent?)
  // remove all or part of one
  | sell(store: cli.File, owner: Name, company: Name, percent: Percent?)
  | apply(store: cli.File, file: cli.File?, Skipping)  // make a list of trades in one commit
  | group(store: cli.File, company: Name, Threshold)   // list the companies in this one's group
  // say whether they share a group
  | together(store: cli.File, first: Name, second: Name, Threshold)
  | list(store: cli.File, Threshold)        // list every group of two or more
  | counts(store: cli.File)                 // list the number of stakes between groups
  | stakes(store: cli.File)                 // list every stake
  | owners(store: cli.File, company: Name)  // list this company's direct owners
  | stats(store: cli.File)                  // count the companies, stakes, groups and links
  | check(store: cli.File)                  // read everything, and test it against the rules

data Skipping {
  skips_bad: Bool,  // report the bad lines, and make the other trades
}

data Threshold {
  at_least: Percent?,  // count only the stakes of this size or more, and the unsized ones
}

Options is cli.Cli { command as "COMMAND" }
Skipping is cli.Cli { skips_bad as "--skip-bad" }
Threshold is cli.Cli { at_least as "--at-least PERCENT" }

table Exit    | code: u8 {
  refused     | 1
  unavailable | 2
  damaged     | 3
  uncertain   | 4
  output_lost | 5
}

fn describe(regrouping: Regrouping) -> Text {
  match regrouping {
    :unchanged => "no regrouping\n"
    :fused(count) => "fused {count} groups into one\n"
    :divided(count) => "divided one group into {count}\n"
  }
}

// What `apply` prints: a line for each one that it skipped, and then the summary.
fn summarize(outcome: Outcome, skips_bad: Bool) -> Text {
  complaints = outcome.skipped.map(line => "{line.message()}\n").join("")
  Summary { bought, sold, fusions, divisions } = outcome.summary
  var totals: List<Text> = [
    "{bought.with_commas()} bought",
    "{sold.with_commas()} sold",
    fusions.with_noun("fusion", "fusions"),
    divisions.with_noun("division", "divisions"),
  ]

  if skips_bad { totals.push("{outcome.skipped.size.with_commas()} skipped") }
  "{complaints}{totals.join(", ")}\n"
}

// Makes trades in a store, and commits them.
fn trade<T: Owned, E>(
  store: Path,
  cache: CacheSize,
  work: fn(edit Books, edit Pager) -> T fails E | io.Error | Damage | Full,
) -> T {
  pager.change(store, cache, (edit pages) => {
    var books = Books()
    work(edit books, edit pages)
  })
}

// Returns what to print. The store is unlocked by then, so a slow reader holds up nobody.
fn run(command: Command, cache: CacheSize) -> Text {
  match command {
    :init(store) => {
      pager.create(store.path())
      ""
    }
    :buy(store, a, b, size) => describe(trade(store.path(), cache, (edit books, edit pages) => {
      register.buy(edit books, edit pages, a, b, size)
    }))
    :sell(store, a, b, size) => describe(trade(store.path(), cache, (edit books, edit pages) => {
      register.sell(edit books, edit pages, a, b, size)
    }))
    :apply(store, file, Skipping { skips_bad }) => {
      // Read it before locking the store, since it may come from another command on that store.
      input = io.reader_or_stdin(file?.path()).read_all()
      outcome = trade(store.path(), cache, (edit books, edit pages) => {
        batch.apply(edit books, edit pages, input, skips_bad)
      })

      summarize(outcome, skips_bad)
    }
    :group(store, company, threshold) => pager.view(store.path(), cache, (edit pages) => {
      reports.group_members(edit pages, company, threshold.at_least)
    })
    :together(store, a, b, threshold) => pager.view(store.path(), cache, (edit pages) => {
      reports.are_together(edit pages, a, b, threshold.at_least)
    })
    :list(store, threshold) => pager.view(store.path(), cache, (edit pages) => {
      reports.all_circles(edit pages, threshold.at_least)
    })
    :counts(store) => pager.view(store.path(), cache, reports.all_counts)
    :stakes(store) => pager.view(store.path(), cache, reports.all_stakes)
    :owners(store, company) =>
      pager.view(store.path(), cache, (edit pages) => reports.owners(edit pages, company))
    :stats(store) => pager.view(store.path(), cache, reports.totals)
    :check(store) => {
      pager.view(store.path(), cache, audit.check)
      "ok\n"
    }
  }
}

fn stop(exit: Exit, message: Str) -> u8 {
  io.report(exit.code, "circles: {system.unquoted_line(message)}")
}

// Says why a name on the command line was refused, and leaves any other error as it is. The types
// can't say it themselves, since a `where` can't take its message from a constant.
fn explain_bad_name(take error: cli.Error) -> cli.Error {
  is_name_operand = "{error.name}" is "OWNER" | "COMPANY" | "FIRST" | "SECOND"
  if error.reason is not :invalid or not is_name_operand { return error }
  name = Env.args()[error.position else panic("an invalid operand has a position")]

  // A name can fail both tests, as one that ends in a no-break space does. `buy` then calls it a
  // look-alike, though `batch.parse` calls it malformed. Users may rely on either answer.
  is_look_alike = error.command == "buy" and not names.is_plain(name)
  form = if is_look_alike { names.plain_form } else { names.name_form }
  cli.invalid("circles", "{error.name}: {system.unquoted_line(form)}")
}

fn main() -> u8 {
  options = cli.read<Options>("circles") catch e { return cli.report(explain_bad_name(e)) }
  output = run(options.command, options.cache_pages) catch e {
    return match e {
      Refusal(refusal) => stop(:refused, refusal.message())
      BadLine(line) => stop(:refused, line.message())
      FolderProblem(:store_exists) => stop(:refused, "that folder already has a store")
      FolderProblem(:no_store) => stop(:unavailable, "there's no store there, and init makes one")
      Full(_) => stop(:unavailable, "the store has run out of 32-bit record numbers")
      io.Error(cause) => stop(:unavailable, "{cause}")
      Damage(damage) => stop(:damaged, "the store is damaged: {damage.problem}")
      Uncertain(commit) => stop(:uncertain, "the change may or may not be saved: {commit.cause}")
    }
  }

  io.write_stdout(output) catch e {
    return stop(:output_lost, "the command was carried out, but its output was lost: {e}")
  }

  0
}
