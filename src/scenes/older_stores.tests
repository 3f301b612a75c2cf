// Journals that earlier releases wrote.
import server/scenarios { CommandResult, run_command }
import ./setup { run_lines, with_journal }

const older_journal = """
  93669d6f\t\{"version":1,"session":"s","changes":[\{"add":"b"},\{"set":\{"id":"b","field":"name","value":"Bea"}},\{"add":"c"},\{"set":\{"id":"c","field":"name","value":"Cy"}},\{"add":"x"},\{"set":\{"id":"x","field":"name","value":"Bea"}},\{"pledge":["x",40.00]}]}
  22e304f4\t\{"version":2,"session":"s","changes":[\{"merge":\{"duplicate":"b","survivor":"c","taken":[],"kept":[]}}]}
  4a7eb15f\t\{"version":3,"session":"t","changes":[\{"merge":\{"duplicate":"x","survivor":"b","taken":[],"kept":[]}}]}
  28780294\t\{"version":4,"session":"s","changes":[\{"undo":"b"}]}

  """

test "a merge that an earlier release forwarded keeps its meaning" with scenarios {
  stdout = """
    version 4: 2 donors, 40.00 in 1 pledge
      b "Bea": 0.00 in 0 pledges
      c "Cy": 40.00 in 1 pledge

    """
  with_journal(older_journal, () => {
    expect run_command("-s db list") == CommandResult { stdout }
    expect run_command("-s db history x").stdout.ends_with(
      "version 3, t: merged x into b, forwarded to c, keeping name \"Cy\"\nx forwards to c\n"
    )
  })
}

test "an older store keeps a late merge and a late removal that would now be refused"
    with scenarios {
  saved = """
    08e371da\t\{"version":1,"session":"s","changes":[\{"add":"b"},\{"set":\{"id":"b","field":"name","value":"Bob"}},\{"add":"a"},\{"set":\{"id":"a","field":"name","value":"Ada"}},\{"add":"c"},\{"set":\{"id":"c","field":"name","value":"Ada"}},\{"add":"e"},\{"pledge":["c",5.00]},\{"merge":\{"duplicate":"a","survivor":"b","taken":["name"],"kept":[]}}]}
    c0e5ecde\t\{"version":2,"session":"s","changes":[\{"undo":"a"},\{"set":\{"id":"e","field":"name","value":"Real"}}]}
    2fb7f0e4\t\{"version":3,"session":"v","changes":[\{"merge":\{"duplicate":"c","survivor":"b","taken":[],"kept":[]}},\{"remove":"e"}]}

    """
  stdout = """
    version 3: 2 donors, 5.00 in 1 pledge
      a "Ada": 0.00 in 0 pledges
      b "Bob": 5.00 in 1 pledge

    """
  with_journal(saved, () => { expect run_command("-s db list") == CommandResult { stdout } })
}

test "an older store's pledges have names, and can be moved" with scenarios {
  mistaken = """
    s begin
    s show x
    s move x@1 to b
    s pledge b 1 ref x@2
    s commit
    """
  mistaken_reply = """
    s: began at version 4
    s: x is merged into c, who has 40.00 in 1 pledge
      name "Cy"
      also known as x
      pledge x@1 of 40.00 under x, in version 1
    s: never committed, nothing saved

    """
  moving = """
    s begin
    s pledge b 2
    s move x@1 to b
    s commit
    s begin
    s show b
    s rollback
    """
  moving_reply = """
    s: began at version 4
    s: committed version 5
      pledged 2.00 under b
      moved pledge x@1 of 40.00 from x to b
    s: began at version 5
    s: b has 42.00 in 2 pledges
      name "Bea"
      pledge x@1 of 40.00 under b, in version 5
      pledge b@1 of 2.00 under b, in version 5
    s: rolled back

    """
  with_journal(older_journal, () => {
    expect run_lines(mistaken) == CommandResult {
      exit_code: 2,
      stdout: mistaken_reply,
      stderr: "donors: stopped at line 4: \"x@2\" can't be a reference, which is one word with no = or @\n",
    }

    expect run_lines(moving) == CommandResult { stdout: moving_reply }
  })
}
