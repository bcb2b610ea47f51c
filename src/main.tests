// These tests run the real main on a simulated machine.
import server/scenarios { CommandResult, run_command }
import ./fixtures { sample_log, sample_receipts }

const sample = "log.csv receipts.csv --top-speed 65"

fn with_sample(scene: fn()) {
  files: List<(Str, [u8])> = [("log.csv", sample_log), ("receipts.csv", sample_receipts)]
  scenarios.run(main, autostart: false, files: files, scene)
}

test "a receipt that nobody reviewed is unexplained, and its flag is still reported"
    with scenarios {
  with_sample(() => {
    result = run_command(sample)
    expect result.exit_code == 0
    expect result.stdout.contains("Matched pairs (0)\n\nUnexplained receipts (6)\n")
    expect result.stdout.contains("Findings (2)\n  Possible falsification: not reviewed\n")
  })
}

test "a file that can't be used is named" with scenarios {
  with_sample(() => {
    expect run_command("log.csv x --top-speed 65")
      == CommandResult { exit_code: 2, stderr: "reconcile: x: no such file or folder\n" }
    swapped = run_command("receipts.csv log.csv --top-speed 65")
    expect swapped.exit_code == 2
    expect swapped.stderr.starts_with("reconcile: receipts.csv: line 2: entry: there's no column")
  })
}

test "the auditor has to state a top speed" with scenarios {
  with_sample(() => {
    result = run_command("log.csv receipts.csv {each("", "--top-speed 0", "--top-speed fast")}")
    expect result.exit_code == 2 and result.stdout == "" and result.stderr.contains("--top-speed")
  })
}
