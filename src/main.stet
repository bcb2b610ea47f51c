// reconcile LOG RECEIPTS --top-speed MPH [--work FILE]

// Without a work file, a crash would lose all of the auditor's work.
must only panic explicitly

import cli
import io
import sockets
import system
import ./audit { Audit }
import ./exports
import ./report
import ./session
import ./travel { Mph }
import ./week { Week }
import ./work_file { WorkFile }

// Checks a driver's duty log against the week's fuel, toll and weigh receipts.
data Options {
  log: cli.File,       // the duty log, as CSV
  receipts: cli.File,  // the receipt list, as CSV
  top_speed: Mph,      // the fastest that the truck could have been driven
  work: cli.File?,     // keep the audit in this file, and go on from what's there
}

Options is cli.Cli {
  log as "LOG", receipts as "RECEIPTS", top_speed as "--top-speed MPH", work as "--work FILE"
}

fn load(options: Options) -> Week {
  exports.read_week(io.read_text(options.log.path()), io.read_text(options.receipts.path()))
}

// Prints the message on standard error, with any control characters escaped, and returns the code.
fn report_error(exit_code: u8, message: Str) -> u8 {
  io.report(exit_code, "reconcile: {system.unquoted_line(message)}")
}

fn main() -> u8 {
  options = cli.read<Options>("reconcile") catch e { return cli.report(e) }
  loaded = load(options) catch e {
    return match e {
      io.Error(reason) => report_error(2, reason.unquoted())
      exports.InvalidExport(invalid) => {
        file = if invalid.export is :log { options.log } else { options.receipts }
        report_error(2, "{file.text()}: {invalid.message}")
      }
    }
  }

  var file: WorkFile? = none
  var progress = if options.work is some(named) {
    (opened, saved) = work_file.open(named.path(), loaded.driver) catch e {
      return report_error(2, "{named.text()}: {e.why}")
    }

    file = opened
    saved.resume(loaded, options.top_speed)
  } else {
    Audit.new(loaded, options.top_speed)
  }

  // The report is printed even if the session breaks off, so that the auditor's work isn't lost.
  (exit_code, received) = sockets.until_signal([:int, :term, :hup, :quit], 5s, () => {
    session.run(edit progress, edit file) catch e {
      return report_error(1, "the session broke off: {e}")
    }

    0
  })

  if received is some(signal) { Signals.exit_with_signal(signal) }
  io.write_stdout(report.render(progress)) catch e {
    return report_error(3, "the report is incomplete: {e.text()}")
  }

  exit_code
}
