// endorse FILE [--seed N] [--loss PERCENT] [--tries N] [--trace] [--list NAME]
import cli
import io
import system
import ./network { Network }
import ./report
import ./scenario { Scenario }
import ./selection { Selection }
import ./simulation { ClosingList, Event }

// Simulates the offices in a scenario, and prints each honest office's and observer's closing list.
data Options {
  file: cli.FileOrDash,  // the scenario, as JSON, or - for standard input
  seed: Int = 1,  // chooses the network's losses and the order of arrival
  loss: network.Percent = 20,  // the percent of packets and acknowledgments that are lost
  tries: network.Tries = 4,  // how many times a packet can be sent in a round
  trace: Bool,  // also print each chain that one of them accepts or refuses
  list: Text?,  // print only this observer's or honest office's list, and its part of any trace
}

Options is cli.Cli {
  file as "FILE", loss as "--loss PERCENT", list as "--list NAME"
}

fn main() -> u8 {
  // A run that succeeds has printed the right lists for the bytes that it read.
  claim if result == 0 {
    any cli.read<Options> returned options {
      any io.Reader.read_all returned source {
        any read_scenario returned scene {
          scene.is_read_from(source) and has_printed_as_asked(scene, options)
        }
      }
    }
  }

  options = cli.read<Options>("endorse") catch e { return cli.report(e) }
  (scene, selected) = {
    parsed = read_scenario(options.file)
    (parsed, selection.select(options.list, parsed))
  } catch e {
    return match e {
      io.Error(reason) => io.report(2, "endorse: {reason}")
      scenario.Invalid(problem) => refuse(problem.message())
      selection.NoList(problem) => refuse(problem.message())
    }
  }

  simulate_and_print(scene, selected, options) catch e {
    return io.report(3, "endorse: the output is incomplete: {e}")
  }

  0
}

fn refuse(message: Str) -> u8 { io.report(2, "endorse: {system.unquoted_line(message)}") }

fn read_scenario(file: cli.FileOrDash) -> Scenario {
  claim if succeeds {
    any io.Reader.read_all returned source { result.is_read_from(source) }
  }

  var reader = io.reader_or_stdin(file.path())
  scenario.parse(reader.read_all())
}

fn simulate_and_print(scene: Scenario, selected: Selection, options: Options) {
  proved require scene.plan.can_agree(), selected.is_named_by(options.list, scene)
  claim if succeeds { has_printed_as_asked(scene, options) }

  var links = Network.new(options.loss, options.tries, options.seed)
  outcome = simulation.run(scene.plan, edit links)

  if selected is :everyone { print(report.heading(scene)) }
  if options.trace { print_trace(outcome.events, selected, scene.names) }
  match selected {
    :everyone => {
      print_lists(outcome.lists, scene.names)
      print(report.traffic(links.traffic))
    }
    :only(owner) => {
      list = outcome.lists[owner] else panic("only a colluder has no list")
      print(report.closing_list(owner, list, scene.names))
    }
  }
}

fn print(text: Str) {
  claim if succeeds { io.printed() == text.bytes }

  io.with_stdout(add => add(text))
}

fn print_trace(events: [Event], selected: Selection, names: [Text]) {
  io.with_stdout(
    add => for event in events {
      if selected.includes(event.party) { add(report.event_line(event, names)) }
    }
  )
}

fn print_lists(lists: [ClosingList?], names: [Text]) {
  claim if succeeds { io.printed() == report.shown_lists(lists, names) }

  for id, list in lists {
    invariant io.printed() == report.shown_lists(lists[..id], names)

    if list is some(entries) { print("\n" + report.closing_list(id, entries, names)) }
  }
}

spec fn has_printed_as_asked(scene: Scenario, options: Options) -> Bool {
  match options.list {
    none => has_printed_lists(scene, options.trace)
    some(name) => has_printed_one_list(scene, name, options.trace)
  }
}

// Whether the output ends with the lists that the scenario calls for and the network's counts.
// Without a trace, only the heading comes before them.
spec fn has_printed_lists(scene: Scenario, is_traced: Bool) -> Bool {
  io.printed() is some(output) and any simulation.run returned outcome {
    scene.plan.calls_for(outcome.lists) and any report.heading returned heading {
      any report.traffic returned counts {
        ending = report.shown_lists(outcome.lists, scene.names) + counts.bytes
        if is_traced { output.ends_with(ending) } else { output == heading.bytes + ending }
      }
    }
  }
}

// Whether the output ends with the list that the scenario calls for, under this name. Without a
// trace, there's nothing else.
spec fn has_printed_one_list(scene: Scenario, name: Str, is_traced: Bool) -> Bool {
  io.printed() is some(output) and any simulation.run returned outcome {
    scene.plan.calls_for(outcome.lists) and any owner, kept in outcome.lists {
      scene.names.get(owner) == name and kept is some(list) and {
        ending = report.shown_list(owner, list, scene.names)
        if is_traced { output.ends_with(ending) } else { output == ending }
      }
    }
  }
}
