// Removing a donor, and what that does to sessions that are open.
import server/scenarios { CommandResult, run_command }
import ./setup { run_lines, with_no_store, with_two_donors }

test "a removed donor leaves the list, keeps its past, and takes no more changes" with scenarios {
  removing = """
    sam begin
    sam add ada name=Ada
    sam add trial name="Try Me"
    sam pledge ada 25 ref C1
    sam commit
    vic begin
    sam begin
    sam remove trial
    sam list
    sam show trial
    sam commit
    vic list
    vic rollback
    vic begin
    vic list
    """
  removing_reply = """
    sam: began at version 0
    sam: committed version 1
      added ada
      set ada's name to "Ada"
      added trial
      set trial's name to "Try Me"
      pledged 25.00 under ada, ref C1
    vic: began at version 1
    sam: began at version 1
    sam: 1 donor, 25.00 in 1 pledge
      ada "Ada": 25.00 in 1 pledge
    sam: trial was removed
    sam: committed version 2
      removed trial
    vic: 2 donors, 25.00 in 1 pledge
      ada "Ada": 25.00 in 1 pledge
      trial "Try Me": 0.00 in 0 pledges
    vic: rolled back
    vic: began at version 2
    vic: 1 donor, 25.00 in 1 pledge
      ada "Ada": 25.00 in 1 pledge

    """
  history = """
    version 1, sam: added trial
    version 1, sam: set trial's name to "Try Me"
    version 2, sam: removed trial
    trial was removed

    """
  earlier = """
    version 1: 2 donors, 25.00 in 1 pledge
      ada "Ada": 25.00 in 1 pledge
      trial "Try Me": 0.00 in 0 pledges

    """
  mistaken = """
    vic begin
    vic set trial name=Tom
    vic pledge trial 5
    vic move C1 to trial
    vic merge trial into ada
    vic merge ada into trial
    vic remove trial
    vic add trial
    vic remove nobody
    vic add ada2
    vic merge ada2 into ada
    vic remove ada2
    vic commit
    """
  mistaken_reply = """
    vic: began at version 2
    vic: line 2 refused: trial was removed
    vic: line 3 refused: trial was removed
    vic: line 4 refused: trial was removed
    vic: line 5 refused: trial was removed
    vic: line 6 refused: trial was removed
    vic: line 7 refused: trial was removed
    vic: line 8 refused: the id trial is taken
    vic: line 9 refused: there is no donor nobody
    vic: line 12 refused: ada2 is merged into ada
    vic: commit refused, nothing saved: one of this session's changes was refused

    """
  with_no_store(() => {
    expect run_lines(removing) == CommandResult { stdout: removing_reply }
    expect run_command("-s db history trial") == CommandResult { stdout: history }
    expect run_command("-s db show trial")
      == CommandResult { stdout: "version 2: trial was removed\n" }
    expect run_command("-s db list --at 1") == CommandResult { stdout: earlier }
    expect run_command("-s db show trial --at 1").stdout
      == "version 1: trial has 0.00 in 0 pledges\n  name \"Try Me\"\n"
    expect run_lines(mistaken) == CommandResult { exit_code: 1, stdout: mistaken_reply }
  })
}

test "a donor can be removed once its pledge is moved, and a repeat is still accepted"
    with scenarios {
  lines = """
    vic begin
    vic add ada name=Ada
    vic add oops
    vic pledge oops 40 ref C7
    vic commit
    sam begin
    sam move C7 to ada
    sam remove oops
    sam commit
    vic begin
    vic pledge oops 40 ref C7
    vic list
    vic commit
    """
  stdout = """
    vic: began at version 0
    vic: committed version 1
      added ada
      set ada's name to "Ada"
      added oops
      pledged 40.00 under oops, ref C7
    sam: began at version 1
    sam: committed version 2
      moved pledge C7 of 40.00 from oops to ada
      removed oops
    vic: began at version 2
    vic: 1 donor, 40.00 in 1 pledge
      ada "Ada": 40.00 in 1 pledge
    vic: nothing to commit
      already had pledge C7

    """
  with_no_store(() => { expect run_lines(lines) == CommandResult { stdout } })
}

test "a donor who has pledges isn't removed" with scenarios {
  stdout = """
    sam: began at version 1
    sam: line 2 refused: ada2 still has pledges
    sam: commit refused, nothing saved: one of this session's changes was refused

    """
  with_two_donors(() => {
    expect run_lines("sam begin\nsam remove ada2\nsam commit")
      == CommandResult { exit_code: 1, stdout }
  })
}

test "a removal of two ids stops the script" with scenarios {
  lines = """
    sam begin
    sam add x
    sam add y
    sam remove x
    sam commit
    sam begin
    sam remove x y
    sam commit
    """
  stdout = """
    sam: began at version 0
    sam: committed version 1
      added x
      added y
      removed x
    sam: began at version 1

    """
  stderr = "donors: stopped at line 7: expected SESSION remove ID\n"
  with_no_store(() => {
    expect run_lines(lines) == CommandResult { exit_code: 2, stdout, stderr }
  })
}

test "a duplicate goes with its removed survivor, until the merge is undone" with scenarios {
  lines = """
    s begin
    s add a
    s add b
    s merge a into b
    s remove b
    s commit
    """
  history = """
    version 1, s: added a
    version 1, s: merged a into b
    version 1, s: removed b
    a forwards to b, who was removed

    """
  with_no_store(() => {
    expect run_lines(lines).exit_code == 0
    expect run_command("-s db show a")
      == CommandResult { stdout: "version 1: a is merged into b, who was removed\n" }
    expect run_command("-s db history a") == CommandResult { stdout: history }

    expect run_lines("s begin\ns undo a\ns commit").exit_code == 0
    expect run_command("-s db list").stdout
      == "version 2: 1 donor, 0.00 in 0 pledges\n  a \"\": 0.00 in 0 pledges\n"
  })
}

test "a second removal is refused whole, and a late edit alone" with scenarios {
  lines = """
    sam begin
    sam add ada
    sam add oops
    sam commit
    sam begin
    vic begin
    wes begin
    sam remove oops
    vic remove oops
    vic add bob
    wes set oops phone=555-0100
    wes set ada phone=555-0101
    sam commit
    vic commit
    wes commit
    """
  stdout = """
    sam: began at version 0
    sam: committed version 1
      added ada
      added oops
    sam: began at version 1
    vic: began at version 1
    wes: began at version 1
    sam: committed version 2
      removed oops
    vic: commit refused, nothing saved: oops was removed
    wes: committed version 3, with 1 edit refused
      refused to set oops's phone to "555-0100": oops was removed
      set ada's phone to "555-0101"

    """
  with_no_store(() => {
    expect run_lines(lines) == CommandResult { exit_code: 1, stdout }
  })
}

test "a pledge to a removed donor is refused alone, and uses up no name or reference"
    with scenarios {
  lines = """
    s begin
    s add a
    s add b
    s add t
    s commit
    v begin
    v pledge b 100
    v pledge a 5 ref R
    v pledge t 6
    v pledge b 7 ref X
    w begin
    w pledge a 8
    s begin
    s merge a into t
    s remove t
    s commit
    v commit
    w commit
    s begin
    s undo a
    s pledge a 9
    s pledge b 4 ref R
    s commit
    s begin
    s show a
    s list
    """
  stdout = """
    s: began at version 0
    s: committed version 1
      added a
      added b
      added t
    v: began at version 1
    w: began at version 1
    s: began at version 1
    s: committed version 2
      merged a into t
      removed t
    v: committed version 3, with 2 pledges refused
      pledged 100.00 under b
      refused to pledge 5.00 under a, ref R: t was removed
      refused to pledge 6.00 under t: t was removed
      pledged 7.00 under b, ref X
    w: commit refused, nothing saved: t was removed
    s: began at version 3
    s: committed version 4
      separated a from t
      pledged 9.00 under a
      pledged 4.00 under b, ref R
    s: began at version 4
    s: a has 9.00 in 1 pledge
      pledge a@1 of 9.00 under a, in version 4
    s: 2 donors, 120.00 in 4 pledges
      a "": 9.00 in 1 pledge
      b "": 111.00 in 3 pledges

    """
  with_no_store(() => {
    expect run_lines(lines) == CommandResult { exit_code: 1, stdout }
  })
}

test "a pledge to a removed donor is in no history, and its corrections are refused edits"
    with scenarios {
  lines = """
    s begin
    s add a
    s add b
    s commit
    v begin
    v set a phone=1
    v pledge a 5 ref R
    v move R to b
    v pledge b 20
    s begin
    s remove a
    s commit
    v commit
    """
  stdout = """
    s: began at version 0
    s: committed version 1
      added a
      added b
    v: began at version 1
    s: began at version 1
    s: committed version 2
      removed a
    v: committed version 3, with 1 pledge and 2 edits refused
      refused to set a's phone to "1": a was removed
      refused to pledge 5.00 under a, ref R: a was removed
      refused to move pledge R: there is no pledge R
      pledged 20.00 under b

    """
  with_no_store(() => {
    expect run_lines(lines) == CommandResult { exit_code: 1, stdout }
    expect run_command("-s db history a")
      == CommandResult { stdout: "version 1, s: added a\nversion 2, s: removed a\na was removed\n" }
  })
}

test "a removal is refused if its donor has been filled in meanwhile" with scenarios {
  lines = """
    s begin
    s add a
    s commit
    s begin
    s remove a
    s add n
    v begin
    v set a email=r@x name=Real
    v commit
    s commit
    s begin
    s list
    s remove a
    s commit
    """
  stdout = """
    s: began at version 0
    s: committed version 1
      added a
    s: began at version 1
    v: began at version 1
    v: committed version 2
      set a's email to "r@x"
      set a's name to "Real"
    s: commit refused, nothing saved: a's name was changed in version 2
    s: began at version 2
    s: 1 donor, 0.00 in 0 pledges
      a "Real": 0.00 in 0 pledges
    s: committed version 3
      removed a

    """
  with_no_store(() => {
    expect run_lines(lines) == CommandResult { exit_code: 1, stdout }
  })
}

test "a removal that's refused at commit says what it hadn't seen" with scenarios {
  lines = """
    vic begin
    wes begin
    sam begin
    sam withdraw ada2@1
    sam merge ada2 into ada
    sam commit
    vic remove ada
    vic commit
    wes pledge ada 5
    sam begin
    sam undo ada2
    sam remove ada
    wes commit
    sam commit
    """
  with_two_donors(() => {
    expect run_lines(lines).stdout.lines().filter(line => line.contains("refused")) == [
      "vic: commit refused, nothing saved: ada2 was merged into ada in version 2",
      "sam: commit refused, nothing saved: ada still has pledges",
    ]
  })
}

test "a removal that clashes in several ways gives the first of its reasons" with scenarios {
  lines = """
    s begin
    s add a name=Ada
    s add b
    s add c
    s add d phone=1
    s commit
    t begin
    t remove b
    u begin
    u remove c
    v begin
    v remove d
    w begin
    w remove a
    s begin
    s merge a into b
    s set c name=Cy
    s pledge c 5
    s set d phone=1
    s commit
    t commit
    u commit
    v commit
    w commit
    s begin
    s remove b
    s show a
    s commit
    """
  stdout = """
    s: began at version 0
    s: committed version 1
      added a
      set a's name to "Ada"
      added b
      added c
      added d
      set d's phone to "1"
    t: began at version 1
    u: began at version 1
    v: began at version 1
    w: began at version 1
    s: began at version 1
    s: committed version 2
      merged a into b, taking name "Ada"
      set c's name to "Cy"
      pledged 5.00 under c
      set d's phone to "1"
    t: commit refused, nothing saved: a was merged into b in version 2
    u: commit refused, nothing saved: c still has pledges
    v: commit refused, nothing saved: d's phone was changed in version 2
    w: commit refused, nothing saved: a is merged into b
    s: began at version 2
    s: a is merged into b, who was removed
    s: committed version 3
      removed b

    """
  with_no_store(() => {
    expect run_lines(lines) == CommandResult { exit_code: 1, stdout }
  })
}

test "a taken reference refuses a whole commit, but a removed donor only its own changes"
    with scenarios {
  lines = """
    s begin
    s add a
    s add b
    s pledge b 1 ref K
    s commit
    u begin
    u pledge b 2
    u pledge a 3 ref T
    v begin
    v pledge a 5 ref R
    v pledge a 5 ref R
    v move K to a
    v pledge b 4
    s begin
    s remove a
    s pledge b 3 ref T
    s commit
    u commit
    v commit
    s begin
    s list
    """
  stdout = """
    s: began at version 0
    s: committed version 1
      added a
      added b
      pledged 1.00 under b, ref K
    u: began at version 1
    v: began at version 1
    s: began at version 1
    s: committed version 2
      removed a
      pledged 3.00 under b, ref T
    u: commit refused, nothing saved: the reference T is taken
    v: committed version 3, with 2 pledges and 1 edit refused
      refused to pledge 5.00 under a, ref R: a was removed
      refused to pledge 5.00 under a, ref R: a was removed
      refused to move pledge K: a was removed
      pledged 4.00 under b
    s: began at version 3
    s: 1 donor, 8.00 in 3 pledges
      b "": 8.00 in 3 pledges

    """
  with_no_store(() => {
    expect run_lines(lines) == CommandResult { exit_code: 1, stdout }
  })
}
