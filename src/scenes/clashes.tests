// Sessions that commit after another has added, edited, merged or separated their donors.
import server/scenarios { CommandResult, run_command }
import ./setup { run_lines, with_no_store, with_two_donors }

test "a merge forwards a late pledge and a harmless edit, and refuses the other edit"
    with scenarios {
  lines = """
    vic begin
    wes begin
    sam begin
    sam merge ada2 into ada take email
    sam commit
    vic pledge ada2 25
    vic set ada2 phone=555
    vic list
    vic commit
    wes set ada2 email=typo@new.example
    wes commit
    """
  stdout = """
    vic: began at version 1
    wes: began at version 1
    sam: began at version 1
    sam: committed version 2
      merged ada2 into ada, taking email "ada@new.example"
    vic: 2 donors, 35.00 in 2 pledges
      ada "Ada": 0.00 in 0 pledges
      ada2 "Ada": 35.00 in 2 pledges
    vic: committed version 3
      pledged 25.00 under ada2, forwarded to ada
      set ada2's phone to "555", forwarded to ada
    wes: commit refused, nothing saved: ada's email was chosen when ada2 was merged into it, in version 2

    """
  with_two_donors(() => {
    expect run_lines(lines) == CommandResult { exit_code: 1, stdout }
  })
}

pub const one_clashing_edit = """
  sam begin
  sam add ada name=Ada email=old@a.example
  sam add ada2 name=Ada email=new@a.example
  sam add bo name=Bo
  sam commit
  vic begin
  vic pledge ada2 25
  vic set ada2 email=typed@a.example phone=555-0100
  vic pledge bo 10
  sam begin
  sam merge ada2 into ada take email
  sam commit
  vic commit
  sam begin
  sam show ada
  sam list
  sam rollback
  """

test "an edit that clashes with a merge is refused alone, and is in no history" with scenarios {
  stdout = """
    sam: began at version 0
    sam: committed version 1
      added ada
      set ada's name to "Ada"
      set ada's email to "old@a.example"
      added ada2
      set ada2's name to "Ada"
      set ada2's email to "new@a.example"
      added bo
      set bo's name to "Bo"
    vic: began at version 1
    sam: began at version 1
    sam: committed version 2
      merged ada2 into ada, taking email "new@a.example"
    vic: committed version 3, with 1 edit refused
      pledged 25.00 under ada2, forwarded to ada
      refused to set ada2's email to "typed@a.example": ada's email was chosen when ada2 was merged into it, in version 2
      set ada2's phone to "555-0100", forwarded to ada
      pledged 10.00 under bo
    sam: began at version 3
    sam: ada has 25.00 in 1 pledge
      name "Ada"
      email "new@a.example"
      phone "555-0100"
      also known as ada2
      pledge ada2@1 of 25.00 under ada2, in version 3
    sam: 2 donors, 35.00 in 2 pledges
      ada "Ada": 25.00 in 1 pledge
      bo "Bo": 10.00 in 1 pledge
    sam: rolled back

    """
  history = """
    version 1, sam: added ada2
    version 1, sam: set ada2's name to "Ada"
    version 1, sam: set ada2's email to "new@a.example"
    version 2, sam: merged ada2 into ada, taking email "new@a.example"
    version 3, vic: pledged 25.00 under ada2, forwarded to ada
    version 3, vic: set ada2's phone to "555-0100", forwarded to ada
    ada2 forwards to ada

    """
  with_no_store(() => {
    expect run_lines(one_clashing_edit) == CommandResult { exit_code: 1, stdout }
    expect run_command("-s db history ada2") == CommandResult { stdout: history }
  })
}

test "each edit is refused by itself, and a commit of nothing else makes no version"
    with scenarios {
  lines = """
    s begin
    s add a
    s add d
    s commit
    t begin
    t set a email=t@x phone=2
    t add n
    t pledge n 5
    t merge d into n
    u begin
    u set a phone=3 email=u@x
    s begin
    s set a email=s@x phone=1
    s commit
    t commit
    u commit
    s begin
    s show a
    s rollback
    """
  stdout = """
    s: began at version 0
    s: committed version 1
      added a
      added d
    t: began at version 1
    u: began at version 1
    s: began at version 1
    s: committed version 2
      set a's email to "s@x"
      set a's phone to "1"
    t: committed version 3, with 2 edits refused
      refused to set a's email to "t@x": a's email was changed in version 2
      refused to set a's phone to "2": a's phone was changed in version 2
      added n
      pledged 5.00 under n
      merged d into n
    u: commit refused, nothing saved: a's phone was changed in version 2
    s: began at version 3
    s: a has 0.00 in 0 pledges
      email "s@x"
      phone "1"
    s: rolled back

    """
  with_no_store(() => {
    expect run_lines(lines) == CommandResult { exit_code: 1, stdout }
  })
}

test "an add that clashes refuses the whole commit, and gives the reason" with scenarios {
  lines = """
    s begin
    s add a
    s commit
    t begin
    t set a email=t@x
    t add n
    t pledge n 5
    t pledge a 7
    s begin
    s set a email=s@x
    s add n
    s commit
    t commit
    s begin
    s list
    s rollback
    """
  stdout = """
    s: began at version 0
    s: committed version 1
      added a
    t: began at version 1
    s: began at version 1
    s: committed version 2
      set a's email to "s@x"
      added n
    t: commit refused, nothing saved: the id n is taken
    s: began at version 2
    s: 2 donors, 0.00 in 0 pledges
      a "": 0.00 in 0 pledges
      n "": 0.00 in 0 pledges
    s: rolled back

    """
  with_no_store(() => {
    expect run_lines(lines) == CommandResult { exit_code: 1, stdout }
  })
}

test "a merge is refused if an undo has turned its survivor into someone else" with scenarios {
  lines = """
    s begin
    s add b name=Bob
    s add a name=Ada
    s add c name=Ada
    s pledge c 5
    s merge a into b take name
    s commit
    v begin
    v merge c into b
    s begin
    s undo a
    s commit
    v commit
    v begin
    v list
    """
  stdout = """
    s: began at version 0
    s: committed version 1
      added b
      set b's name to "Bob"
      added a
      set a's name to "Ada"
      added c
      set c's name to "Ada"
      pledged 5.00 under c
      merged a into b, taking name "Ada"
    v: began at version 1
    s: began at version 1
    s: committed version 2
      separated a from b, returning b's name to "Bob"
    v: commit refused, nothing saved: b's name was changed in version 2
    v: began at version 2
    v: 3 donors, 5.00 in 1 pledge
      a "Ada": 0.00 in 0 pledges
      b "Bob": 0.00 in 0 pledges
      c "Ada": 5.00 in 1 pledge

    """
  with_no_store(() => {
    expect run_lines(lines) == CommandResult { exit_code: 1, stdout }
  })
}

test "an unseen edit of the survivor stops a merge, but a merge that kept details doesn't"
    with scenarios {
  lines = """
    s begin
    s add b name=Bea
    s add x
    s add y
    s add z email=new
    s commit
    u begin
    u merge y into b
    v begin
    v merge z into b
    s begin
    s merge x into b
    s commit
    u commit
    s begin
    s set b email=other
    s commit
    s begin
    s set b phone=1
    s commit
    v commit
    """
  stdout = """
    s: began at version 0
    s: committed version 1
      added b
      set b's name to "Bea"
      added x
      added y
      added z
      set z's email to "new"
    u: began at version 1
    v: began at version 1
    s: began at version 1
    s: committed version 2
      merged x into b, keeping name "Bea"
    u: committed version 3
      merged y into b, keeping name "Bea"
    s: began at version 3
    s: committed version 4
      set b's email to "other"
    s: began at version 4
    s: committed version 5
      set b's phone to "1"
    v: commit refused, nothing saved: b's email was changed in version 4

    """
  with_no_store(() => {
    expect run_lines(lines) == CommandResult { exit_code: 1, stdout }
  })
}

test "a merge is refused if its survivor has been merged away meanwhile" with scenarios {
  lines = """
    s begin
    s add b name=Bea
    s add c name=Cy
    s add x name=Bea
    s pledge x 40
    s commit
    t begin
    t merge x into b
    s begin
    s merge b into c
    s commit
    t commit
    s begin
    s undo b
    s commit
    s begin
    s list
    s rollback
    """
  stdout = """
    s: began at version 0
    s: committed version 1
      added b
      set b's name to "Bea"
      added c
      set c's name to "Cy"
      added x
      set x's name to "Bea"
      pledged 40.00 under x
    t: began at version 1
    s: began at version 1
    s: committed version 2
      merged b into c, keeping name "Cy"
    t: commit refused, nothing saved: b is merged into c
    s: began at version 2
    s: committed version 3
      separated b from c
    s: began at version 3
    s: 3 donors, 40.00 in 1 pledge
      b "Bea": 0.00 in 0 pledges
      c "Cy": 0.00 in 0 pledges
      x "Bea": 40.00 in 1 pledge
    s: rolled back

    """
  with_no_store(() => {
    expect run_lines(lines) == CommandResult { exit_code: 1, stdout }
  })
}

test "a refusal says what stood in the way" with scenarios {
  lines = """
    sam begin
    sam merge ada2 into ada
    sam commit
    vic begin
    wes begin
    sam begin
    sam undo ada2
    sam merge ada2 into ada
    sam set ada phone=1
    sam commit
    vic set ada phone=2
    vic commit
    wes undo ada2
    wes commit
    pat begin
    pat undo ada
    """
  with_two_donors(() => {
    expect run_lines(lines).stdout.lines().filter(line => line.contains("refused")) == [
      "vic: commit refused, nothing saved: ada's phone was changed in version 3",
      "wes: commit refused, nothing saved: ada2 was separated, and merged again in version 3",
      "pat: line 16 refused: ada isn't merged into anyone",
    ]
  })
}

test "an unseen chain of merges forwards a pledge, and refuses a merge that would close it"
    with scenarios {
  lines = """
    s begin
    s add a email=e
    s add b
    s add c
    s commit
    u begin
    u merge c into a
    v begin
    v pledge a 5
    s begin
    s merge a into b keep email
    s merge b into c
    s commit
    u commit
    v commit
    """
  stdout = """
    s: began at version 0
    s: committed version 1
      added a
      set a's email to "e"
      added b
      added c
    u: began at version 1
    v: began at version 1
    s: began at version 1
    s: committed version 2
      merged a into b, keeping email ""
      merged b into c, keeping email ""
    u: commit refused, nothing saved: c and a are already one donor
    v: committed version 3
      pledged 5.00 under a, forwarded to c

    """
  history = """
    version 1, s: added a
    version 1, s: set a's email to "e"
    version 2, s: merged a into b, keeping email ""
    version 2, s: merged b into c, keeping email ""
    version 3, v: pledged 5.00 under a, forwarded to c
    a forwards to b, and then to c

    """
  with_no_store(() => {
    expect run_lines(lines) == CommandResult { exit_code: 1, stdout }
    expect run_command("-s db history a") == CommandResult { stdout: history }
  })
}

test "an undo is refused if it would change a chosen detail, or its merge was made again"
    with scenarios {
  lines = """
    s begin
    s add a email=A
    s add b
    s add c email=C
    s merge a into b
    s commit
    v begin
    v undo a
    s begin
    s merge b into c take email
    s commit
    u begin
    u undo a
    v commit
    s begin
    s undo a
    s merge a into c
    s commit
    u commit
    """
  stdout = """
    s: began at version 0
    s: committed version 1
      added a
      set a's email to "A"
      added b
      added c
      set c's email to "C"
      merged a into b, taking email "A"
    v: began at version 1
    s: began at version 1
    s: committed version 2
      merged b into c, taking email "A"
    u: began at version 2
    v: commit refused, nothing saved: c's email was chosen when b was merged into it, in version 2
    s: began at version 2
    s: committed version 3
      separated a from b, returning b's email to "", returning c's email to "C"
      merged a into c, keeping email "C"
    u: commit refused, nothing saved: a was separated, and merged again in version 3

    """
  with_no_store(() => {
    expect run_lines(lines) == CommandResult { exit_code: 1, stdout }
  })
}

test "a merge goes through though its session's own undo comes out differently at commit"
    with scenarios {
  lines = """
    s begin
    s add b name=Bob
    s add x name=Ada
    s add a name=Zed
    s add c name=Ada
    s merge x into b take name
    s merge a into b take name
    s commit
    v begin
    v undo a
    v merge c into b
    s begin
    s undo x
    s commit
    v commit
    """
  stdout = """
    s: began at version 0
    s: committed version 1
      added b
      set b's name to "Bob"
      added x
      set x's name to "Ada"
      added a
      set a's name to "Zed"
      added c
      set c's name to "Ada"
      merged x into b, taking name "Ada"
      merged a into b, taking name "Zed"
    v: began at version 1
    s: began at version 1
    s: committed version 2
      separated x from b
    v: committed version 3
      separated a from b, returning b's name to "Bob"
      merged c into b, keeping name "Bob"

    """
  with_no_store(() => { expect run_lines(lines) == CommandResult { stdout } })
}
