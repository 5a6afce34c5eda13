// The command that drives the library: it reads two JSON files, and prints the decisions.
import cli
import io
import json { Json }
import migration { Customer, Decision, Planner }
import report
import rules { Rules }
import system
import time { Date }

// Plans how to move customers from retired plans to current ones.
data Options {
  rules: cli.File,      // the policy, both catalogs and the guarantees, as JSON
  customers: cli.File,  // the list of customers, as JSON
  today: Date,          // the first day on which a notice can go out
  json: Bool,           // print a line of JSON for each customer, in place of the tables
}

Options is cli.Cli {
  rules as "RULES", customers as "CUSTOMERS", today as "--today YYYY-MM-DD"
}

data BadInput { message: Text }

// Reading is strict, since a misspelled field could drop a customer's guarantee without a word.
fn load<T: Json + Owned>(file: cli.File) -> T {
  contents = io.read(file.path()) catch e { fail BadInput { message: e.unquoted() } }
  json.decode_strict<T>(contents) catch e {
    fail BadInput { message: "{file.text()}: {e.public_message()}" }
  }
}

fn decide(options: Options) -> List<Decision> {
  rules = load<Rules>(options.rules)
  planner = Planner.new(rules, options.today) catch e {
    fail BadInput { message: "{options.rules.text()}: {e.message()}" }
  }

  customers = load<List<Customer>>(options.customers)
  planner.decide_all(customers) catch e {
    fail BadInput { message: "{options.customers.text()}: {e.message()}" }
  }
}

fn print(decisions: [Decision], as_json: Bool) {
  io.with_stdout(add => {
    if not as_json { return add(report.as_text(decisions)) }
    for decision in decisions { add("{json.encode(decision)}\n") }
  })
}

fn main() -> u8 {
  options = cli.read<Options>("migrate") catch e { return cli.report(e) }
  decisions = decide(options) catch e {
    return io.report(1, "migrate: {system.unquoted_line(e.message)}")
  }

  print(decisions, options.json) catch e {
    return io.report(3, "migrate: the output is incomplete: {e}")
  }

  0
}
