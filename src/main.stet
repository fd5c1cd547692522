// The command: reads a design file, makes its themes, writes their files and reports on them.
import cli
import io
import system
import ./cascade { Cascade }
import ./design_file
import ./output_folder
import ./outputs
import ./report
import ./theme { Verdict }

const exit_withheld: u8 = 1
const exit_bad_design: u8 = 2
const exit_not_written: u8 = 3

// Makes color themes in which every pairing of roles has the contrast that it needs.
data CommandLine {
  design: cli.File,  // the colors, formula, themes, roles and pairings
  folder: cli.File,  // where to put the folder color-themes, which each run replaces
  effort: Size = theme.usual_effort,  // how many times a search may go back on a choice
}

CommandLine is cli.Cli {
  design as "DESIGN", folder as "FOLDER", effort as "--effort N"
}

// What's written is the files for a verdict on each theme of the design that was read, and nothing
// is written in any other way.
claim before output_folder.replace_in(_, files) {
  any design_file.parse(_) returned given {
    any outputs.files_for(_, verdicts, planned) returned _ {
      outputs.are_files_for(verdicts, planned, files)
        and cascade.is_plan_for(given.system, verdicts, planned)
        and verdicts.size == given.briefs.size
        and every at, verdict in verdicts { verdict.is_about(given.briefs[at]) }
    }
  }
}

// Those verdicts are the search's own, so the command can't withhold a theme by itself.
claim before outputs.files_for(_, verdicts, _) {
  every verdict in verdicts {
    any theme.make(_, _) returned found { identical(found, verdict) }
  }
}

// The search is given the effort that was asked for.
claim before theme.make(_, effort) {
  any cli.read<CommandLine>(_, _, _, _, _) returned asked { effort == asked.effort }
}

claim never uses files except [files.read, output_folder.replace_in]

// The disk or standard output may fail, so each withheld theme is reported before either is used.
claim before output_folder.replace_in(_, _) {
  any outputs.files_for(_, verdicts, _) returned _ {
    io.print_error.calls.size == verdicts.count(verdict => verdict is :withheld(_, _))
  }
}

claim before io.with_stdout(_) { output_folder.replace_in returned _ }

fn main() -> u8 {
  asked = cli.read<CommandLine>("rolecolors") catch e { return cli.report(e) }
  text = io.read_text(asked.design.path()) catch e { return complain(exit_bad_design, "{e}") }
  given = design_file.parse(text) catch e {
    place = if e.position is some(at) { "line {at.line}, column {at.column}: " } else { "" }
    return complain(exit_bad_design, "{place}{e.message}")
  }

  verdicts = given.briefs.map(brief => theme.make(brief, asked.effort))
  report_withheld(verdicts)
  planned = cascade.plan(given.system, verdicts)
  files = outputs.files_for(given.scales, verdicts, planned)
  output_folder.replace_in(asked.folder.path(), files) catch e {
    return complain(exit_not_written, match e {
      output_folder.ForeignFile(foreign) =>
        "nothing was written, since it would destroy {foreign.path}: move that file first"
      output_folder.StrandedFile(stranded) =>
        "a file that was added during a run is now {stranded.path}: move it, and run this again"
      io.Error(reason) => "couldn't finish writing: {reason}"
    })
  }

  report_made(verdicts, planned) catch e {
    return complain(exit_not_written, "the report was lost: {e}")
  }

  if verdicts.all(verdict => verdict is :made(_)) { 0 } else { exit_withheld }
}

fn report_withheld(verdicts: [Verdict]) {
  claim io.print_error.calls.size == verdicts.count(verdict => verdict is :withheld(_, _))

  for verdict in verdicts {
    if verdict is :withheld(brief, troubles) {
      io.print_error(report.withheld(brief, troubles).trim_end())
    }
  }
}

fn report_made(verdicts: [Verdict], planned: Cascade?) {
  io.with_stdout(add => {
    for verdict in verdicts {
      if verdict is :made(made) { add(report.made(made)) }
    }

    if planned is some(found) { add(report.system_sheet(found)) }
  })
}

fn complain(exit_code: u8, message: Str) -> u8 {
  io.report(exit_code, "rolecolors: {system.unquoted_line(message)}")
}
