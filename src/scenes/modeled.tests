// Compares all that the command prints for a random appeal with what the model says.
import server/scenarios { run_command }
import ../appeals { Appeal }
import ./setup { run_lines, with_no_store }

// The model says whether something is refused, but not why.
fn without_reasons(output: Str) -> Text {
  output.lines()
    .map(line => if line.starts_with("  refused to ") {
      "{line.cut(':').0}\n"
    } else if line.cut_text(" refused") is (start, some(_)) {
      "{start} refused\n"
    } else {
      "{line}\n"
    })
    .join("")
}

fn expect_as_modeled(appeal: Appeal) {
  with_no_store(() => {
    ran = run_lines(appeal.script)
    expect without_reasons(ran.stdout) == appeal.output
    expect ran.exit_code == if appeal.has_refusal { 1 } else { 0 }

    latest = appeal.latest()
    for model in [appeal.versions[latest.version / 2], latest] {
      at = model.version
      expect run_command("-s db list --at {at}").stdout == "version {at}: {model.listing()}"
      for id in model.ids {
        expect run_command("-s db show {id} --at {at}").stdout
          == "version {at}: {model.profile(id, at)}"
      }
    }

    for id in latest.ids {
      expect run_command("-s db history {id}").stdout == latest.history(id)
    }
  })
}

test "all that a random appeal prints matches the model, then and afterward" (seed: u64)
    with scenarios {
  expect_as_modeled(Appeal.random(seed, 800, :steady))
}

test "a random appeal in which donors are removed matches the model" (seed: u64) with scenarios {
  expect_as_modeled(Appeal.random(seed, 800, :turnover))
}

test "random batches of pledges whose donors are being removed match the model" (seed: u64)
    with scenarios {
  expect_as_modeled(Appeal.of_batches(seed, 30))
}
