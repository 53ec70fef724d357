// The command: reads the two files, saves the pack, and reports the quote or why there's none.
import cli
import file_trees
import io
import json
import scan
import system
import ./catalog
import ./no_line { NoLine }
import ./order
import ./pack
import ./quote { Quote, UnknownExtra }
import ./summary

// Files are only written by one call, which makes a new folder whole or not at all.
claim never uses files except [
  files.read,
  file_trees.save_tree_with,
  file_trees.TreeWriter.add_file,
]

claim before file_trees.save_tree_with(_, _, _) { not file_trees.save_tree_with called }

claim before file_trees.save_tree_with(_, options, _) {
  not options.replace_target and not options.allow_empty_target
}

// Expands a customer's order into a priced production line.
data Options {
  catalog: cli.File,  // the models, connectors and junctions on sale, as JSON
  order: cli.File,    // the customer's stations, product and target speed, as JSON
  out: cli.File?,     // write the offer, technical sheet and utilities list to this new folder
}

Options is cli.Cli {
  catalog as "CATALOG", order as "ORDER", out as "-o --out FOLDER"
}

// The ways that a run can fail. Each one holds the message for the user.
type Failure = no_offer(Text) | bad_input(Text) | not_saved(Text) | not_printed(Text)

fn read_file(path: Path) -> List<u8> {
  io.read(path) catch e { fail Failure.bad_input("{e.unquoted()}") }
}

// Whether the library's message gives the line itself.
fn gives_its_line(e: json.Error, source: [u8]) -> Bool {
  match e.cause {
    // A syntax error's does, unless it's in the first line or the file just ends too soon.
    :not_json => e.offset is some(at) and at < source.size and source[..at].has('\n')
    // An unknown field's starts with it. The library has no cause or flag for that mistake.
    :invalid => "{e.reason}".starts_with("line ")
    :missing | :duplicate_name | :too_large | :too_deep => false
  }
}

fn invalid_json(path: Path, source: [u8], e: json.Error) -> Failure {
  offset = if gives_its_line(e, source) { none } else { e.offset }
  line = offset.map(at => ", line {scan.position(source.utf8_lossy(), at).line}")
  :bad_input("{path}{line else ""}: {e.public_message()}")
}

fn read_catalog(path: Path) -> catalog.Catalog {
  source = read_file(path)
  catalog.parse(source) catch failure {
    match failure {
      json.Error(e) => fail invalid_json(path, source, e)
      catalog.RepeatedId(e) => fail Failure.bad_input("{path}: the id \"{e.id}\" is used twice")
      catalog.TwoSpellings { first, second } => fail Failure.bad_input(
        "{path}: a product is spelled \"{first.product}\" in {first.id}, but \"{second.product}\" in {second.id}"
      )
    }
  }
}

fn read_order(path: Path) -> order.Order {
  source = read_file(path)
  order.parse(source) catch e { fail invalid_json(path, source, e) }
}

fn read_quote(options: Options) -> Quote {
  on_sale = read_catalog(options.catalog.path())
  wanted = read_order(options.order.path())
  Quote(on_sale, wanted) catch failure {
    fail Failure.no_offer(match failure {
      NoLine(reason) => reason.message()
      UnknownExtra { station } =>
        "with the optional {station}, {NoLine.unknown_station(station).message()}"
    })
  }
}

fn save_pack(folder: Path, offered: Quote) {
  pack.save(folder, offered) catch e {
    fail Failure.not_saved("couldn't make the folder {folder}: {e}")
  }
}

fn run(options: Options) {
  offered = read_quote(options)
  if options.out is some(folder) { save_pack(folder.path(), offered) }
  io.write_stdout(summary.text(offered)) catch e {
    done = options.out.map(folder => "made the folder {folder.path()}, but ")
    fail Failure.not_printed("{done else ""}couldn't print the summary: {e.reason}")
  }
}

// Prints the message on standard error, with any control characters escaped, and returns the code.
fn report_error(exit_code: u8, message: Str) -> u8 {
  io.report(exit_code, "quotepack: {system.unquoted_line(message)}")
}

fn main() -> u8 {
  options = cli.read<Options>("quotepack") catch e { return cli.report(e) }
  run(options) catch failure {
    return match failure {
      :no_offer(message) => report_error(1, message)
      :bad_input(message) => report_error(2, message)
      :not_saved(message) => report_error(3, message)
      :not_printed(message) => report_error(4, message)
    }
  }

  0
}
