// endorse FILE [--seed N] [--loss PERCENT] [--tries N] [--trace]
import cli
import io
import system
import ./network { Network }
import ./report
import ./scenario { Scenario }
import ./simulation

// Simulates the offices in a scenario, and prints each honest office's closing list.
data Options {
  file: cli.FileOrDash,        // the scenario, as JSON, or - for standard input
  seed: Int = 1,               // chooses the network's losses and the order of arrival
  loss: network.Percent = 20,  // the percent of packets and acknowledgments that are lost
  tries: network.Tries = 4,    // how many times a packet can be sent in a round
  trace: Bool,                 // also print each chain that an honest office accepts or refuses
}

Options is cli.Cli { file as "FILE", loss as "--loss PERCENT" }

fn read_scenario(file: cli.FileOrDash) -> Scenario {
  var reader = io.reader_or_stdin(file.path())
  scenario.parse(reader.read_all())
}

fn simulate_and_print(scene: Scenario, options: Options) {
  var links = Network.new(options.loss, options.tries, options.seed)
  outcome = simulation.run(scene.plan, edit links)
  io.with_stdout(print => {
    print(report.heading(scene))
    if options.trace {
      for event in outcome.events { print(report.event_line(event, scene.names)) }
    }

    for id, list in outcome.lists {
      if list is some(entries) {
        print(report.closing_list(scene.names[id], entries, scene.names))
      }
    }

    print(report.traffic(links.traffic))
  })
}

fn main() -> u8 {
  options = cli.read<Options>("endorse") catch e { return cli.report(e) }
  scene = read_scenario(options.file) catch e {
    return match e {
      scenario.Invalid(problem) => io.report(2, "endorse: {system.unquoted_line(problem.message)}")
      io.Error(reason) => io.report(2, "endorse: {reason}")
    }
  }

  simulate_and_print(scene, options) catch e {
    return io.report(3, "endorse: the output is incomplete: {e}")
  }

  0
}
