// deckmove: moves a binary slide deck onto another client's layouts.

import cli
import io
import json
import ./deck { Deck, Flaw }
import ./deck_file
import ./pairing
import ./move
import ./promises
import ./report
import ./rules { Rules }
import ./theme { Theme }

claim never uses files except [files.read, write_deck]

// A new command that writes needs a claim like theirs, that it leaves its inputs alone.
claim never uses write_deck except [move_file, pack]

// Whatever is written can be read back, so it has each layout that its slides use.
claim before write_deck(_, deck) { promises.is_sound(deck) }

// Moves a slide deck onto another client's layouts.
type Command =
  | move(deck: cli.File, Move)  // move a deck onto another deck's layouts
  | pack(json: cli.File, Pack)  // make a deck from JSON
  | unpack(deck: cli.File)      // print a deck as JSON

data Move {
  theme: cli.File,            // a deck in the new style, whose slides are ignored
  rules: cli.File?,           // your choices for this client, in JSON
  out: cli.File,              // where to write the new deck
  drop_unused_layouts: Bool,  // leave out the new layouts that no slide uses
}

data Pack {
  out: cli.File,  // where to write the deck
}

Command is cli.Cli

Move is cli.Cli {
  theme as "-t --theme FILE", rules as "--rules FILE", out as "-o --out FILE"
}

Pack is cli.Cli { out as "-o --out FILE" }

type Failure { exit_code: u8, message: LogLine }

const invalid_input: u8 = 1
const bad_command: u8 = 2
const output_lost: u8 = 3

fn read_file(file: cli.File) -> List<u8> {
  claim if succeeds {
    any io.read(path, _) returned contents { path == file.path() and contents == result }
  }

  io.read(file.path()) catch e {
    fail Failure { exit_code: bad_command, message: "{file}: {e.reason}" }
  }
}

fn read_deck(file: cli.File) -> Deck {
  claim if succeeds {
    any io.read(path, _) returned contents {
      path == file.path() and every saved: Deck {
        if deck_file.is_file_of(contents, saved) { identical(result, saved) }
      }
    }
  }

  contents = read_file(file)
  deck_file.decode(contents) catch e {
    reason: LogLine = match e {
      deck_file.Unreadable(unreadable) => unreadable.message
      Flaw(flaw) => "{flaw}"
    }

    fail Failure { exit_code: invalid_input, message: "{file}: {reason}" }
  }
}

fn refuse_to_overwrite(input: Path, out: Path) {
  claim if succeeds { io.is_same_file(input, out) returned false }

  is_input = io.is_same_file(input, out) catch e {
    fail Failure { exit_code: bad_command, message: "{e}" }
  }

  if is_input {
    fail Failure { exit_code: bad_command, message: "--out is one of the inputs" }
  }
}

// The list would otherwise be added to the deck, or be lost when the deck replaces its file. A
// device such as /dev/null keeps neither, so it may take both.
fn refuse_to_share_stdout(out: Path) {
  is_shared = {
    io.is_same_file(out, "/dev/stdout") and io.stat(out)?.kind != :char_device
  } catch e {
    fail Failure { exit_code: bad_command, message: "{e}" }
  }

  if is_shared {
    fail Failure { exit_code: bad_command, message: "--out is where the list is printed" }
  }
}

fn read_rules(file: cli.File?, from: Theme, to: Theme, out: Path) -> Rules {
  claim if succeeds { promises.can_be_followed(result, from, to) }
  claim if succeeds {
    if file is some(given) {
      refuse_to_overwrite(given.path(), out) returned _
    } else {
      result == Rules {}
    }
  }

  given = file else return Rules {}
  contents = read_file(given)
  refuse_to_overwrite(given.path(), out)
  {
    rules = Rules.parse(contents)
    rules.check(from, to)
    rules
  } catch fault {
    fail Failure { exit_code: invalid_input, message: "{given}: {fault}" }
  }
}

fn write_deck(out: Path, deck: Deck) {
  claim before io.save(path, contents, _) { path == out and deck_file.is_file_of(contents, deck) }
  claim if succeeds { io.save returned _ }
  claim never uses files except [io.save]

  io.save(out, deck_file.encode(deck)) catch e {
    fail Failure { exit_code: output_lost, message: "the deck may not have been saved: {e}" }
  }
}

fn print(text: Str) {
  claim if succeeds { io.printed() == text.bytes }

  io.with_stdout(add => add(text)) catch e {
    fail Failure { exit_code: output_lost, message: "the output is incomplete: {e}" }
  }
}

fn move_file(source: cli.File, options: Move) {
  claim before write_deck(path, _) {
    refuse_to_overwrite(source.path(), path) returned _
      and refuse_to_overwrite(options.theme.path(), path) returned _
      and if options.rules is some(file) { refuse_to_overwrite(file.path(), path) returned _ }
  }

  claim before write_deck(_, written) {
    any read_deck(file) returned given {
      identical(file, source)
        and promises.keeps_content(given, written)
        and promises.keeps_roles(given, written)
        and any read_rules(rules_file, _, _, _) returned rules {
          identical(rules_file, options.rules)
            and promises.keeps_only_changes(given, written, rules)
            and promises.follows_rules(given, written, rules)
            and promises.is_uncrossed(given, written, rules)
        }
    }
  }

  claim before write_deck(path, written) {
    path == options.out.path() and any read_deck(file) returned client {
      identical(file, options.theme)
        and promises.has_theme(written, client.theme, options.drop_unused_layouts)
    }
  }

  // One deck is saved, and then all that's printed is the report on how it differs from the source.
  claim write_deck.calls.size <= 1
  claim before print(_) { write_deck returned _ }
  claim if succeeds {
    any write_deck(_, written) returned _ {
      any read_deck(file) returned given {
        identical(file, source)
          and io.printed() is some(text)
          and any read_rules(rules_file, _, _, _) returned rules {
            identical(rules_file, options.rules)
              and report.is_report_of(text, given, written, rules)
          }
      }
    }
  }

  deck = read_deck(source)
  theme = read_deck(options.theme).theme
  out = options.out.path()
  refuse_to_overwrite(source.path(), out)
  refuse_to_overwrite(options.theme.path(), out)
  refuse_to_share_stdout(out)
  rules = read_rules(options.rules, deck.theme, theme, out)

  var moved = move.move_deck(deck, theme, rules) catch pairing.TooManyPlaceholders(_) {
    fail Failure {
      exit_code: invalid_input,
      message: "a layout has too many placeholders to match",
    }
  }

  if options.drop_unused_layouts { move.drop_unused_layouts(edit moved) }
  write_deck(out, moved)
  prove promises.are_comparable(deck, moved)
  print(report.report(deck, moved, rules))
}

fn pack(source: cli.File, out: Path) {
  claim before write_deck(path, _) { refuse_to_overwrite(source.path(), path) returned _ }

  contents = read_file(source)
  refuse_to_overwrite(source.path(), out)
  deck = json.decode_strict<Deck>(contents) catch e {
    fail Failure { exit_code: invalid_input, message: "{source}: {e}" }
  }

  deck.check() catch flaw {
    fail Failure { exit_code: invalid_input, message: "{source}: {flaw}" }
  }

  write_deck(out, deck)
}

fn unpack(source: cli.File) { print(json.pretty(json.encode(read_deck(source))) + "\n") }

fn main() -> u8 {
  claim if result == 0 {
    move_file never failed and pack never failed and unpack never failed
  }

  // A repeat would hide the first file from the check that --out isn't an input.
  command = cli.read<Command>("deckmove", reject_repeats: true) catch e { return cli.report(e) }
  {
    match command {
      :move(source, options) => move_file(source, options)
      :pack(source, options) => pack(source, options.out.path())
      :unpack(source) => unpack(source)
    }
  } catch failure {
    return io.report(failure.exit_code, "deckmove: {failure.message}")
  }

  0
}
