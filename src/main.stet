import cli
import io
import system
import ./export
import ./plan
import ./report
import ./study { Study }

type Count = Int where it >= 1

// Steps tides and a marker dye through a dock, and ranks the openings that would flush it.
data Options {
  plan: cli.File,       // the basin, tides, culverts, islands, moorings and frontages, as JSON
  together: Count = 2,  // try up to N culverts in one layout
  promised: Text?,      // try only the layouts that include this culvert
  all: Bool,            // detail every layout, and not just the recommended one
  json: Bool,           // print every layout's results as JSON
}

Options is cli.Cli { plan as "PLAN", promised as "--promised NAME" }

fn report_error(exit_code: u8, message: Str) -> u8 {
  io.report(exit_code, "dockflush: {system.unquoted_line(message)}")
}

fn main() -> u8 {
  options = cli.read<Options>("dockflush") catch e { return cli.report(e) }
  source = io.read(options.plan.path()) catch e { return report_error(2, "{e}") }
  proposal = plan.parse(source) catch e { return report_error(2, e.reason) }
  if options.promised is some(name) and not proposal.candidates.any(each => each.name == name) {
    return report_error(2, "--promised: the plan has no culvert named \"{name}\"")
  }

  findings = Study(proposal, options.together, options.promised) catch _ {
    return report_error(1, "the solver diverged; try a smaller model.step_s")
  }

  output = if options.json { export.text(findings) } else { report.text(findings, options.all) }
  io.with_stdout(print => print(output)) catch e {
    return report_error(3, "the output is incomplete: {e}")
  }

  0
}
